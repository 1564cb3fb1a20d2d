# Notes

## Open questions
None.

## Rules that must always hold
1. My chain starts with a full backup, and never skips or repeats a transaction.
2. I'm only told to put a partial backup straight on top of its own full backup.
3. The database that I restore never goes past the moment that I asked for. What went in for
   an earlier request is kept only if all of it is within the new moment.
4. I'm led only through a plan that I confirmed, and I never end up at an earlier moment unless I
   agreed to that very plan.
5. Once I report a piece as damaged, I'm not sent to it again. Nor am I sent to one that has left
   the catalog.
6. I'm offered the quickest chain to my moment or, if there's none, to the latest one in reach.
7. Nothing that the console has acknowledged is lost if my connection or the server goes down.
8. In my database's catalog, later transactions never have an earlier time, and a full backup stays,
   unaltered, for as long as a partial backup names it.
9. A plan's number is never used twice.
10. A short plan tells me the transaction that I'll really end at, and its time.
11. No plan that builds on what's loaded is accepted while somebody may be loading a different
    piece, or the same log to a different stop, until that piece is reported as done, unbegun or
    damaged.
12. Once I've confirmed a plan, my restore shows as under way, and nothing replaces or drops it,
    until it's finished or canceled.
13. However often I change the moment, my finished database has every transaction through the end
    that I'm told, each loaded once, and nothing past the moment that I last asked for.
14. After `MOVE` I'm given no new step until I accept the new plan, and no new step goes past the
    new moment.
15. `FORGET db BEFORE moment` never removes a piece that ends at or after my moment, or a piece of
    another database.
16. The counts that it tells me are true, and a crash never leaves it half done.
17. A `DONE` that my restore doesn't count always warns me, unless all of that piece is loaded
    already.
18. An unfinished plan says "as requested" only while the catalog shows that it reaches my moment.
19. Expiry keeps the base of every partial backup that stays, and forgets all the other old pieces
    or none.

## Other rules
- The quickest chain has the least total load time, and then the fewest steps. A log counts in full
  even if only part of it is replayed.
- Logs may overlap each other and the backups. Only a log can be stopped partway, so a full or
  partial backup dated after a requested time is never used, even if it holds nothing later.
- A piece dated at the moment is enough to call a plan exact. Two pieces may have one date and
  different last transactions, and a restore `AT` that date then needs the further one.
- A piece that went in partly means starting over. An unreadable piece is otherwise taken to have
  left the database as it was, so a new route may keep the steps that are done.
- A database name has one history, so backups taken after a restore go under a new name.
- Replanning has no limit.
- There's no sign-in, and the server listens only on its own machine.
- A time later than every piece can only be settled for, since nobody knows what happened by then.
- A time needs its zone, may be as fine as a microsecond, and can't be in a leap second. `BEFORE`
  means one microsecond, or one transaction, earlier.
- Every new route needs confirming, even one that still reaches the moment.
- `SETTLE` is refused if a later moment has come within reach since the plan was made.
- A database has one restore at a time, which any connection may carry on. `PLAN` replaces one that
  hasn't begun or is finished. Only `MOVE` reopens a finished restore.
- `MOVE` changes the moment of any restore, even to the same one, and brings a new proposal. With no
  restore it's refused as `STATUS` is, and with no chain at all it gets `ERR stuck`.
- If a loaded piece is, or may be, past the new moment, the plan starts over and names the first
  such piece. It also starts over if a loaded piece has left the catalog. Until it's confirmed,
  another `MOVE` may still use what's loaded, but not what `RESTART` has discarded.
- A log that was stopped partway is loaded up to its stop. After a stop at a transaction, any log
  that holds the next one may go on, and after a stop at a time only the same log may. Replaying it
  further is a new step, with the next number and its whole load time, but `CANCEL` counts the
  piece once.
- If one of a log's stop and the moment is a time, and the other a transaction, the log is within
  the moment only if all of it is. That holds even once another log has gone on from the stop.
- A step in hand keeps the stop that it was given, and `DONE` records that. A proposal says so if
  the new moment would give that piece another stop.
- A finished restore that's moved is under way again only from its next confirmation. Until then,
  each proposal that goes on from it warns that it isn't safe if the database has been written to.
  Otherwise it's like any waiting plan, so `REPLAN` and `RESTART` work, and `FORGET` refuses its
  pieces.
- A restore is under way from its first confirmation, even while it's stuck or set back to nothing
  loaded. `DATABASES` marks it, and `PLAN` gets `ERR busy`. One that an older build saved as set
  back counts as not begun until it's confirmed again.
- `CANCEL` of a restore that's under way warns that the database may be partly overwritten, and
  never says that 0 pieces were loaded.
- A piece stays marked as damaged for later restores too. If it was loaded already, the new plan
  starts over. Once a plan that starts over is confirmed, what was loaded counts as gone.
- `DAMAGED` of a piece that an unfinished restore doesn't need says to carry on or, if the restore
  is stuck, that it still is, and then names no plan.
- A step that was in hand when its plan was replaced can be reported as `DONE` or `UNBEGUN`. Either
  leads to a new proposal, with a new number. `UNBEGUN` marks nothing as damaged, and is refused for
  any other piece, or under a confirmed plan.
- While such a step is in hand, and the waiting plan goes on from what's loaded without it as its
  next, `CONFIRM` and `SETTLE` get `ERR step`, after their other refusals. That refusal and the
  proposal name the piece, with both `DONE` and `UNBEGUN`.
- `DAMAGED` of the piece in hand suspends its step, which then holds up nothing, and can't be
  reported as done or unbegun. `READABLE` puts it back in hand, as it was given, and replies with a
  new proposal, or as stuck if there's no route. It's gone for good once a plan is accepted, the
  restore is restarted or canceled, or that piece is forgotten.
- Starting over doesn't wait for the step in hand, since that load is discarded anyway. `RESTART`,
  or confirming a plan that starts over, ends that step. A proposal that begins with a full backup
  says to stop any load of the piece in hand, unless that piece is its first step. `DONE` and
  `UNBEGUN` still work for it.
- `DONE` of a piece that's neither the current step nor loaded is refused, with a warning to start
  over if any of it went in. A new piece with the name of a loaded one isn't loaded. For a log
  that's loaded only up to a stop, even in a finished restore, the refusal names its latest stop,
  and says to start over if more went in.
- `ADD` refuses a partial backup whose base isn't an earlier full backup in the catalog, and a piece
  that would give later transactions an earlier time.
- If an added piece shows that a plan which says "as requested" falls short, that plan is off, and
  `ADD` replies with a new one. For a finished restore, `ADD` only points it out.
- If `FORGET` removes the last piece that showed an unfinished plan to reach its moment, that plan
  is off, and `FORGET` replies with a new one. A finished restore stays as it is, and so does a
  short plan, with the time that it was given.
- `FORGET` refuses the base of a partial backup, a piece of an unfinished restore, and the last
  piece of a database whose restore is under way.
- `FORGET db BEFORE moment` forgets every piece, damaged or not, whose as-of is earlier than a time,
  or whose last transaction is lower than a transaction. There may be none. An unknown database is
  refused as by `LIST`.
- It keeps any of those that's the base of a partial backup that stays, even if either is damaged.
  If there are any, a line before the counts says how many, and names the oldest, which is the first
  that `LIST` shows. They count among those left.
- It forgets all the rest or none. It's refused if one that would really go is part of an unfinished
  restore, or if the catalog would no longer show that such a restore's plan reaches its moment, or
  if no piece would be left of a database whose restore is under way.
- A database whose last piece is forgotten leaves the catalog, along with its restore.
- A piece that's forgotten, and then added again with the very same description, counts as the same
  piece, so `MOVE` may go on from it. It's no longer marked as damaged, as after `READABLE`.
- Keywords may be in either case, but names are exact. Blank lines are ignored.
