# Reviews

## 2027-01-08, second review, of 907618f
I found one new bug, and the first review's bug, below, is still there. All of this was seen on the
built server, over TCP. The examples start on an empty server with README.md's four pieces.

### Bug: a further replay that went in is refused with no warning, and then given again
A restore is rolled forward. The log gives a read error and is reported, but a second try works, so
fri goes in from #3712 through #3800. The technician takes the report back, and says it's done:

    PLAN shop BEFORE #3712
    CONFIRM shop 1
    DONE shop sun
    DONE shop thu
    DONE shop fri
    MOVE shop AT #3800
    CONFIRM shop 2
    DAMAGED shop fri
    READABLE shop fri
    DONE shop fri
    REPLAN shop
    CONFIRM shop 4

- **What it did:** the last `DONE` gets just "ERR order: No step is under way. STATUS shows what to
  do." `STATUS` says to `SETTLE`, which says to `REPLAN`. Plan 4 "goes on from fri" with "Replay log
  fri from #3712 through #3800", so 89 transactions go in twice, and it finishes "as requested".
  Its only caution is the usual one about "a later piece" that "went in partly", and this is the
  same piece, loaded as told.
- **It can also end past the moment.** Send `MOVE shop BEFORE #3712` in place of `REPLAN`. Plan 4
  has 0 steps, and `CONFIRM` says "restored through #3711, as requested". The database is at #3800,
  with the mistake in it.
- **The right answer:** that `DONE` is counted, or its refusal warns that the plan isn't safe if any
  of the step went in, and says to `RESTART`. NOTES.md promises the warning for a `DONE` that's
  neither the current step nor loaded, and says that a stopped log is loaded only up to its stop.
  The same three lines on fri's first replay do get it. Rules 1, 3 and 13 forbid both endings.
- The warning is missing too if a colleague sent `UNBEGUN` for such a replay while it was going in.

### For the owner to decide
These follow README.md or NOTES.md, but could hurt.
1. **`DAMAGED` ends the step in hand, and `READABLE` doesn't bring it back.** While fri is going in
   for #4000, a colleague sends both, then `MOVE shop BEFORE #3712`, and confirms. Nothing says that
   somebody may be loading fri. The first technician's `DONE` finishes "through #3711, as
   requested", with the database at #4000.
2. **Expiry can leave nothing to restore from, and doesn't say so.** README.md's own example,
   `FORGET shop BEFORE 2027-01-08T00:00:00Z`, gets "shop has 1 left". That's a log, so every `PLAN`
   is stuck. So is `MOVE shop AT #3800` after finishing through #3711, though it needs only that log.
3. **A refused `MOVE` leaves the restore running toward the old moment.** With thu in hand for
   #3711, `MOVE shop BEFORE #900` gets `ERR stuck`. That doesn't say that plan 1 still stands, and
   whoever is loading is led on to "#3711, as requested".
4. **A half-overwritten database is warned of only once.** Load sun, and send `CANCEL`, `PLAN` and
   `CANCEL`. The last says "0 pieces had been loaded into shop", as if it were untouched.
5. **"Carry on" is said of a stuck restore.** After `DAMAGED shop sun` leaves no route,
   `DAMAGED shop mon` says "Plan 2 doesn't need it, so carry on."
6. **When memory is full, the line that would free it fails.** With `STET_MEMORY` at 512 MB, about
   580,000 pieces with the longest names filled it. `FORGET db BEFORE #100` on a database of 50,000
   then reset the connection with no reply, and a `DONE` got `ERR unsaved`. The server stayed up,
   and the counts were unchanged. That's the library's limit, but README.md doesn't say how much
   memory its million pieces need.

### What else I tried, and found right
- 6,000 random nights in which one technician really loads each step, and may report it late, while
  a colleague moves, replans, reports and forgets. In the 3,000 where a step reported as damaged is
  given up, nothing went wrong. In the others it may still go in, and 45 went wrong, each after a
  `DONE` that was refused with no warning. A technician always stopped once a plan without that
  step was accepted, so these nights leave out item 1.
- Data written by four older builds (09d1477, 8c178eb, f0949e5 and 18d47bd), after a kill and after
  SIGTERM, with 3,200 restores in mixed states. `STATUS` and `LIST` were the same in this build, and
  each restore could be finished, unless it was stuck.
- A kill or SIGTERM at 14 points in forgetting 49,000 pieces. All went or none did, and all went if
  it was acknowledged. With the size of files capped, writes got `ERR unsaved`, and just the
  acknowledged ones were there after a restart.
- Paging through 2,742 databases, and as many pieces, whose names are punctuation or begin one
  another. Also odd load times, a half-closed connection, one that never reads, and 3,000 at once.
- On a chain of 50,000, a `DONE` takes 10 ms. Sixteen clients that repeat `REPLAN` on it held up
  another's `ADD` for 1.7 s.

## 2027-01-08, of ebfed7e
I found one bug. All of this was seen on the built server, over TCP.

### Bug: a restore finishes "as requested" on the word of an entry that's since been corrected
On an empty server, `wed` is entered with the wrong last transaction, and put right before the plan
is confirmed:

    ADD shop FULL sun 1000 2027-01-03T00:00:00Z 40m
    ADD shop FULL wed 1000 2027-01-06T00:00:00Z 50m
    PLAN shop BEFORE 2027-01-05T00:00:00Z
    FORGET shop wed
    ADD shop FULL wed 2500 2027-01-06T00:00:00Z 50m
    ADD shop LOG mon 1001 2000 2027-01-05T00:00:00Z 20m
    CONFIRM shop 1
    DONE shop sun

- **What it did:** plan 1 is just sun. The `FORGET` and both `ADD`s get a bare `OK`, `CONFIRM` is
  accepted, and the last reply is "OK finished: shop is restored through
  2027-01-04T23:59:59.999999Z, as requested." The database ends at #1000, without the two days in
  mon, and nothing warns of that. The same `PLAN`, sent again, gives sun and then mon.
- **The right answer:** plan 1 is off, or the correction or the `CONFIRM` is refused. It mustn't
  finish "as requested" without mon. By then the catalog is right, and nothing in it says that sun
  reaches the moment. SPEC.md asks for a fresh confirmation to settle for an earlier moment, as does
  rule 4 of NOTES.md.
- **It also happens with a wrong date, and under a confirmed plan.** Add sun to w as above. Send
  `ADD w LOG mon 1 1000 2027-02-02T00:00:00Z 20m` and `PLAN w AT 2027-01-08T02:47:00Z`, and confirm.
  Forget mon, and add it again dated 2027-01-02. `DONE w sun` finishes "as requested", though a new
  plan with that same one step is five days SHORT, and needs `SETTLE`.

### For the owner to decide
These follow README.md or NOTES.md, but could hurt. They use README.md's four pieces, unless they
add another.
1. **`STATUS` hides what's been learned about a finished restore.** Finish
   `PLAN shop AT 2027-01-05T00:00:00Z`, and send `ADD shop LOG tie 2001 2005 2027-01-05T00:00:00Z 1m`.
   Only the sender of that line, which may be a script, hears that the restore missed some of it.
   `STATUS` still says "as requested". It's as silent after `DAMAGED` of a piece that went in.
2. **Damage late in a log throws away the good part that's loaded.** Finish through #3711, send
   `MOVE shop AT #3800`, confirm, and send `DAMAGED shop fri`. The only offer is to start over and
   settle for #3000, even after `MOVE shop AT #3711`. It doesn't say that the database has more now.
3. **A repeated `DONE` can finish a step that nobody did.** Finish through #3711, and confirm
   `MOVE shop AT #3800`. If the earlier `DONE shop fri` is sent again, that finishes through #3800.
4. **A step in hand may run into the mistake.** With fri in hand for #4000, `MOVE shop BEFORE #3712`
   says "If you've begun on fri, first finish it", though it could perhaps still be stopped in time.
5. **A piece that went in after it was reported doesn't hold up the next plan.** With thu in hand,
   send `DAMAGED shop thu` and then `DONE shop thu`. That's refused with a warning, but a colleague
   can still `SETTLE`, and is told to replay mon from #1001 on top of it.
6. **A damaged piece that went in can be built on.** Finish through #4000, report fri as damaged,
   forget it and add it again. `MOVE shop AT #4000` has 0 steps, and doesn't mention the damage.
7. **One mistyped year empties a database's catalog,** with no confirmation and no way back:
   `FORGET shop BEFORE 2072-01-01T00:00:00Z`. There's no sign-in, so any local user may send it.
8. **An everyday expiry is refused whole** if its moment falls between a full backup and its last
   partial. That's the open question in NOTES.md. A `MOVE` of a finished restore that's never
   confirmed blocks expiry too, and `DATABASES` doesn't mark that database.

### What else I tried, and found right
- 4,478 random nights against a model of my own with real commit times, many ties and mixed zones:
  32,740 plans, 8,745 finished replies and 261 kills. No step skipped or repeated a transaction, and
  each plan got as late as any could. Short plans, and those for a transaction, were no slower than
  the quickest fresh chain. Those nights never entered a wrong description.
- The edges of times, zones, transaction numbers, load times, names and the line's length. Also a
  line cut off by a disconnect, 3,000 lines sent at once, HTTP, and a reply sent as a request.
- Eight clients sending the same `CONFIRM` or `DONE` at once, 200 times. Each counted once.
- A million pieces with the longest names, as chains, partials of one base, overlapping logs and
  tied full backups, with 20 restores under way. A plan took about 0.2 s, forgetting 50,000 pieces
  0.8 to 1.2 s, and starting after a kill 10 s. It used 1.1 GB of memory.
- A data folder reached by a link, and a second server on it, which is refused. With its journal
  halved, emptied, altered or missing, the server won't start. When the folder was swapped for a
  copy while in use, the next write still went to the old one, and 3 s later writes were refused.
