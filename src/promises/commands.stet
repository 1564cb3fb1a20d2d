// What `run` promises of every command, in the order of its claims. `before` and `after` are the
// State on each side of the command. Those that call `Catalog.count` or `wording` are written out
// on `run`, since the prover takes it that such a call returns only if the claim itself makes it.
part of commands

// ## The catalog, and other databases

// A command leaves every other database alone.
spec fn leaves_others(before: State, after: State, database: Name) -> Bool {
  every other: Name, name: Name {
    other == database
      or (after.restore_row(other) == before.restore_row(other)
        and after.catalog.row(other, name) == before.catalog.row(other, name))
  }
}

// Only FORGET removes a piece, and never one that's later than it was told to.
spec fn removes_only_as_told(
  before: State,
  after: State,
  database: Name,
  command: Command,
) -> Bool {
  if before.catalog.is_valid() {
    every name: Name {
      if before.catalog.row(database, name) is some(entry)
          and after.catalog.row(database, name) is none {
        command == :forget(name)
          or (command is :forget_through(moment) and expires_by(entry.piece, moment))
      }
    }
  }
}

// A report of damage stands until that piece is found readable or forgotten.
spec fn keeps_marks_of_damage(
  before: State,
  after: State,
  database: Name,
  command: Command,
) -> Bool {
  every owner: Name, name: Name {
    if before.catalog.is_damaged(owner, name) and not after.catalog.is_damaged(owner, name) {
      owner == database and match command {
        :readable(piece) | :forget(piece) => piece == name
        :forget_through(_) => after.catalog.row(owner, name) is none
        else => false
      }
    }
  }
}

// ## The plan

// A restore's moment is the one that PLAN or MOVE was last given, and no other command changes it.
spec fn keeps_moment(before: State, after: State, database: Name, command: Command) -> Bool {
  if after.restore_row(database) is some(restore) {
    if command is :plan(target) | :move(target) {
      restore.plan.chain.target == target
    } else {
      before.restore_row(database)?.plan.chain.target == restore.plan.chain.target
    }
  }
}

// MOVE gives no new step, but only a plan that waits to be accepted.
spec fn gives_no_new_step(before: State, after: State, database: Name) -> Bool {
  after.restore_row(database) is some(restore)
    and not restore.is_confirmed
    and (restore.current_step() is none
      or restore.current_step() == before.restore_row(database)?.current_step())
}

// A plan is confirmed only by its own number, and a short one only by SETTLE.
spec fn confirms_only_as_told(
  before: State,
  after: State,
  database: Name,
  command: Command,
) -> Bool {
  if after.restore_row(database) is some(restore) and restore.is_confirmed {
    before.restore_row(database) is some(was)
      and was.plan == restore.plan
      and (was.is_confirmed
        or command
          == :confirm(was.plan.number, if was.plan.reach is :exact { :confirm } else { :settle }))
  }
}

// ## The restore's progress

// Only DONE counts a piece as loaded, and just the one in hand. Only starting over discards any.
spec fn tracks_loaded(before: State, after: State, database: Name, command: Command) -> Bool {
  if after.restore_row(database) is some(restore) {
    if command is :plan(_) | :restart {
      restore.loaded().is_empty()
    } else {
      before.restore_row(database) is some(was) and match command {
        :done(name) => was.current_step() is some(step)
          and step.piece.name == name
          and restore.loaded() == was.loaded() + [step]
        :confirm(_, _) if was.plan.kept == 0 => restore.loaded().is_empty()
        else => restore.loaded() == was.loaded()
      }
    }
  }
}

// A restore is under way from its first confirmation until it's finished or canceled.
spec fn tracks_under_way(before: State, after: State, database: Name, command: Command) -> Bool {
  has_begun = before.has_restore_under_way(database) or command is :confirm(_, _)
  is_over = command is :cancel or after.restore_row(database)?.is_finished() == true
  after.has_restore_under_way(database) == (has_begun and not is_over)
}

// A finished restore that's moved counts as reopened until a plan is accepted.
spec fn tracks_reopened(before: State, after: State, database: Name, command: Command) -> Bool {
  if after.restore_row(database) is some(restore) {
    restore.is_reopened
      == (command is not :plan(_)
        and not restore.is_confirmed
        and before.restore_row(database) is some(was)
        and (was.is_finished() or was.is_reopened))
  }
}

// ## The step in hand

// Somebody may be loading the piece in hand. So it stays the one to load until it's reported on, or
// until nothing that's in the database counts any more.
spec fn holds_step_in_hand(before: State, after: State, database: Name, command: Command) -> Bool {
  if before.catalog.is_valid()
      and before.has_readable_routes()
      and before.restore_row(database) is some(was)
      and was.current_step() is some(step)
      and after.restore_row(database) is some(restore)
      and restore.current_step() != step {
    match command {
      :done(name) | :unbegun(name) | :damaged(name) => name == step.piece.name
      :confirm(_, _) | :restart => restore.loaded().is_empty()
      else => false
    }
  }
}

// It may go in even after a report of damage. So the step is then suspended, as it was given.
spec fn suspends_damaged_step(
  before: State,
  after: State,
  database: Name,
  command: Command,
) -> Bool {
  if before.catalog.is_valid()
      and before.has_readable_routes()
      and before.restore_row(database)?.current_step() is some(step)
      and command == :damaged(step.piece.name) {
    after.restore_row(database)?.suspended_step() == step
  }
}

// READABLE puts it back in hand. Until then it's kept, unless a plan is accepted, the restore is
// restarted or canceled, or its piece is forgotten.
spec fn holds_suspended_step(
  before: State,
  after: State,
  database: Name,
  command: Command,
) -> Bool {
  if before.catalog.is_valid()
      and before.suspends_only_damaged()
      and before.restore_row(database)?.suspended_step() is some(step) {
    now = after.restore_row(database)
    if command == :readable(step.piece.name) {
      now?.current_step() == step
    } else if command is :confirm(_, _) | :restart | :cancel
        or after.catalog.row(database, step.piece.name) is none {
      now?.suspended_step() is none
    } else {
      now?.suspended_step() == step
    }
  }
}

// ## Terms that other promises use

spec fn carries_restore_on(command: Command) -> Bool {
  command is :plan(_) | :move(_) | :confirm(_, _) | :done(_) | :unbegun(_) | :replan | :restart
}

// Expiry would take a piece of the restore, or else every piece that supports its plan.
spec fn is_harmed_by_expiry(
  restore: Restore,
  catalog: Catalog,
  database: Name,
  moment: Target,
) -> Bool {
  takes_part = any name: Name {
    catalog.is_due(database, name, moment)
      and catalog.row(database, name) is some(entry)
      and restore.relies_on(entry.piece)
  }

  has_support = any name: Name {
    catalog.row(database, name) is some(entry) and restore.plan.is_supported_by(entry.piece)
  }

  keeps_support = any name: Name {
    not catalog.is_due(database, name, moment)
      and catalog.row(database, name) is some(entry)
      and restore.plan.is_supported_by(entry.piece)
  }

  takes_part or (has_support and not keeps_support)
}
