# Notes

## Open questions
- **Does an unreadable piece leave the database as it was?** We assume so, and a new route may keep
  the steps that are done. The technician is told to start over if a piece went in partly.
- **What happens to transaction numbers after a restore?** A restored database may use them again,
  and the catalog can't tell two such histories apart. We assume one history for each database
  name, so backups taken after a restore go under a new name.
- **May two pieces have the same date, but different last transactions?** We allow it, since dates
  may be coarse, and a restore `AT` that date then needs the further one. But until that one is
  in the catalog, a plan that ends with the other says "as requested". The alternative is to call a
  plan exact only once a piece is dated after its moment, and to ask for `SETTLE` otherwise.
- **May a backup dated after the requested time be used, if the catalog shows that it holds nothing
  later?** We never use one. So if a log through #2000 is damaged, and a full backup from after the
  moment also ends at #2000, the plan is short, although `PLAN db AT #2000` would reach it. Using it
  would lose less, but would rest on another piece's date.
- **Should a client's replanning be limited?** It isn't. Each plan is saved whole, so a script that
  repeats `REPLAN` on the longest chain writes about 100 MB a second, and the space only comes back
  once it pauses. A limit could also hold up a technician who's reporting many damaged pieces.
- **Who may use the console?** The spec names no accounts. There's no sign-in, and the server
  listens only on the loopback address.

## Rules that must always hold
1. My chain starts with a full backup, and never skips or repeats a transaction.
2. I'm only told to put a partial backup straight on top of its own full backup.
3. The database that I restore never goes past the moment that I asked for.
4. I'm led only through a plan that I confirmed, and I never end up at an earlier moment unless I
   agreed to that very plan.
5. Once I report a piece as damaged, I'm not sent to it again. Nor am I sent to one that has left
   the catalog.
6. I'm offered the quickest chain to my moment or, if there's none, to the latest one in reach.
7. Nothing that the console has acknowledged is lost if my connection or the server goes down.
8. In my database's catalog, later transactions never have an earlier time, and a full backup stays,
   unaltered, for as long as a partial backup names it.
9. A plan's number is never used twice.
10. A short plan tells me the transaction that I'll really end at, and its time.
11. No plan that builds on what's loaded is accepted while somebody may be loading a different
    piece, until that piece is reported as done, unbegun or damaged.
12. Once I've confirmed a plan, my restore shows as under way, and nothing replaces or drops it,
    until it's finished or canceled.

## Other rules
- The quickest chain has the least total load time, and then the fewest steps. A log counts in full
  even if only part of it is replayed.
- Logs may overlap each other and the backups. Only a log can be stopped partway, so a full or
  partial backup dated after a requested time is never used.
- A time later than every piece can only be settled for, since nobody knows what happened by then.
- A time needs its zone, may be as fine as a microsecond, and can't be in a leap second. `BEFORE`
  means one microsecond, or one transaction, earlier.
- Every new route needs confirming, even one that still reaches the moment.
- `SETTLE` is refused if a later moment has come within reach since the plan was made.
- A database has one restore at a time, which any connection may carry on. `PLAN` replaces one that
  hasn't begun or is finished. A finished restore can't be replanned.
- A restore is under way from its first confirmation, even while it's stuck or set back to nothing
  loaded. `DATABASES` marks it, and `PLAN` gets `ERR busy`. One that an older build saved as set
  back counts as not begun until it's confirmed again.
- `CANCEL` of a restore that's under way warns that the database may be partly overwritten, and
  never says that 0 pieces were loaded.
- A piece stays marked as damaged for later restores too. If it was loaded already, the new plan
  starts over. Once a plan that starts over is confirmed, what was loaded counts as gone.
- A step that was in hand when its plan was replaced can be reported as `DONE` or `UNBEGUN`. Either
  leads to a new proposal, with a new number. `UNBEGUN` marks nothing as damaged, and is refused for
  any other piece, or under a confirmed plan.
- While such a step is in hand, and the waiting plan goes on from what's loaded without it as its
  next, `CONFIRM` and `SETTLE` get `ERR step`, after their other refusals. That refusal and the
  proposal name the piece, with both `DONE` and `UNBEGUN`.
- `DONE` of a piece that's neither the current step nor loaded is refused, with a warning to start
  over if any of it went in.
- `ADD` refuses a partial backup whose base isn't an earlier full backup in the catalog, and a piece
  that would give later transactions an earlier time.
- If an added piece shows that a plan which says "as requested" falls short, that plan is off, and
  `ADD` replies with a new one. For a finished restore, `ADD` only points it out.
- `FORGET` refuses the base of a partial backup, a piece of an unfinished restore, and the last
  piece of a database whose restore is under way.
- Keywords may be in either case, but names are exact. Blank lines are ignored.
- A connection is closed if its first line isn't a command, if a line is over 1,024 bytes, or after
  12 idle hours, and sooner if it's idle while the server is full.
- The limits are 50,000 pieces for a database and a million in all, 128 printable ASCII characters
  for a name, and 30 days for a load time.
