# Notes

## Open questions
None.

## Rules that must always hold
1. My chain starts with a full backup, and never skips or repeats a transaction.
2. I'm only told to put a partial backup straight on top of its own full backup.
3. However often I change the moment, my finished database has every transaction through the end
   that I'm told, and nothing past the moment that I last asked for. No new step goes past that
   moment, and what went in for an earlier one is kept only if all of it is within it.
4. I'm given new steps only from a plan that I accepted, even after `MOVE`, and I never end up at an
   earlier moment unless I agreed to that very plan. A plan's number is never used twice.
5. Once I report a piece as damaged, I'm not sent to it again. Nor am I sent to one that has left
   the catalog.
6. I'm offered the quickest chain to my moment or, if there's none, to the latest one in reach.
7. An unfinished plan says "as requested" only while the catalog shows that it reaches my moment. A
   short plan tells me the transaction that I'll really end at, and its time.
8. No plan that builds on what's loaded is accepted while somebody may be loading a different piece,
   or the same log to a different stop, until that piece is reported as done, unbegun or damaged.
9. A `DONE` that my restore doesn't count always warns me, unless all of that piece is loaded
   already.
10. Once I've confirmed a plan, my restore shows as under way, and nothing replaces or drops it,
    until it's finished or canceled.
11. In my database's catalog, later transactions never have an earlier time, and a full backup
    stays, unaltered, for as long as a partial backup names it.
12. `FORGET db BEFORE moment` never removes a piece that ends at or after my moment, the base of a
    partial backup that stays, or a piece of another database. It forgets all the other pieces or
    none, even in a crash, and the counts that it tells me are true.
13. Nothing that the console has acknowledged is lost if my connection or the server goes down.

## Other rules
These are the ones that neither SPEC.md nor README.md gives.

### Typing
- Keywords may be in either case, but names are exact. Blank lines are ignored.
- A time needs its zone, may be as fine as a microsecond, and can't be in a leap second. `BEFORE`
  means one microsecond, or one transaction, earlier.

### Plans
- The quickest chain has the least total load time, and then the fewest steps. A log counts in full
  even if only part of it is replayed, and logs may overlap each other and the backups.
- A time later than every piece can only be settled for, since nobody knows what happened by then.
- `SETTLE` is refused if a later moment has come within reach since the plan was made.
- `MOVE` brings a new proposal even for the same moment. With no restore it's refused as `STATUS`
  is, and with no chain at all it gets `ERR stuck`.
- A plan that starts over because of what's loaded names the first piece that is, or may be, past
  the moment. No `MOVE` brings back what `RESTART` has discarded.
- Replaying a stopped log further is a new step, with the next number, but `CANCEL` counts the piece
  once. A stop that can't be compared with the moment counts even once another log has gone on from
  it.
- Only `MOVE` reopens a finished restore. Until it's confirmed, each proposal that goes on from it
  warns of writes to the database. Otherwise it's like any waiting plan, so `REPLAN` and `RESTART`
  work, and `FORGET` refuses its pieces.
- `CANCEL` of a restore that's under way never says that 0 pieces were loaded. One that an older
  build saved as set back isn't under way until it's confirmed again.

### Steps
- A proposal says so if its moment would give the piece in hand another stop.
- `ERR step` comes after the other refusals of `CONFIRM` and `SETTLE`. It and the proposal name the
  piece, with both `DONE` and `UNBEGUN`.
- `UNBEGUN` marks nothing as damaged. It's refused under a confirmed plan, and for any piece that
  isn't in hand.
- A step that `DAMAGED` ended holds up nothing, and can't be reported as done or unbegun. `READABLE`
  puts it back in hand even if the restore is stuck.
- `DAMAGED` of a piece that an unfinished restore doesn't need says to carry on or, if the restore
  is stuck, that it still is, and then names no plan.
- A refused `DONE` doesn't take a new piece for a loaded one of the same name. For a stopped log it
  names the latest stop, even in a finished restore.

### The catalog
- `ADD` refuses a partial backup whose base isn't an earlier full backup in the catalog.
- `FORGET db piece` refuses the base of a partial backup, a piece of an unfinished restore, and the
  last piece of a database whose restore is under way.
- A short plan keeps the time that it was given, even if the piece with that date is forgotten.
- `FORGET db BEFORE moment` may forget no pieces, but refuses an unknown database as `LIST` does. It
  keeps a base even if that or its partial backup is damaged. The kept bases count among the pieces
  left, and the oldest is the first that `LIST` shows.
- A forgotten piece takes its mark of damage along, and a database's last piece takes its restore.
