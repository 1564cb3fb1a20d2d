# Reviews

## 2027-01-08, of ebfed7e
I found one bug. All of this was seen on the built server, over TCP.

### Bug: a restore finishes "as requested" on the word of an entry that's since been corrected
On an empty server, `wed` is entered with the wrong last transaction, and put right before the plan
is confirmed:

    ADD shop FULL sun 1000 2027-01-03T00:00:00Z 40m
    ADD shop FULL wed 1000 2027-01-06T00:00:00Z 50m
    PLAN shop BEFORE 2027-01-05T00:00:00Z
    FORGET shop wed
    ADD shop FULL wed 2500 2027-01-06T00:00:00Z 50m
    ADD shop LOG mon 1001 2000 2027-01-05T00:00:00Z 20m
    CONFIRM shop 1
    DONE shop sun

- **What it did:** plan 1 is just sun. The `FORGET` and both `ADD`s get a bare `OK`, `CONFIRM` is
  accepted, and the last reply is "OK finished: shop is restored through
  2027-01-04T23:59:59.999999Z, as requested." The database ends at #1000, without the two days in
  mon, and nothing warns of that. The same `PLAN`, sent again, gives sun and then mon.
- **The right answer:** plan 1 is off, or the correction or the `CONFIRM` is refused. It mustn't
  finish "as requested" without mon. By then the catalog is right, and nothing in it says that sun
  reaches the moment. SPEC.md asks for a fresh confirmation to settle for an earlier moment, as does
  rule 4 of NOTES.md.
- **It also happens with a wrong date, and under a confirmed plan.** Add sun to w as above. Send
  `ADD w LOG mon 1 1000 2027-02-02T00:00:00Z 20m` and `PLAN w AT 2027-01-08T02:47:00Z`, and confirm.
  Forget mon, and add it again dated 2027-01-02. `DONE w sun` finishes "as requested", though a new
  plan with that same one step is five days SHORT, and needs `SETTLE`.

### For the owner to decide
These follow README.md or NOTES.md, but could hurt. They use README.md's four pieces, unless they
add another.
1. **`STATUS` hides what's been learned about a finished restore.** Finish
   `PLAN shop AT 2027-01-05T00:00:00Z`, and send `ADD shop LOG tie 2001 2005 2027-01-05T00:00:00Z 1m`.
   Only the sender of that line, which may be a script, hears that the restore missed some of it.
   `STATUS` still says "as requested". It's as silent after `DAMAGED` of a piece that went in.
2. **Damage late in a log throws away the good part that's loaded.** Finish through #3711, send
   `MOVE shop AT #3800`, confirm, and send `DAMAGED shop fri`. The only offer is to start over and
   settle for #3000, even after `MOVE shop AT #3711`. It doesn't say that the database has more now.
3. **A repeated `DONE` can finish a step that nobody did.** Finish through #3711, and confirm
   `MOVE shop AT #3800`. If the earlier `DONE shop fri` is sent again, that finishes through #3800.
4. **A step in hand may run into the mistake.** With fri in hand for #4000, `MOVE shop BEFORE #3712`
   says "If you've begun on fri, first finish it", though it could perhaps still be stopped in time.
5. **A piece that went in after it was reported doesn't hold up the next plan.** With thu in hand,
   send `DAMAGED shop thu` and then `DONE shop thu`. That's refused with a warning, but a colleague
   can still `SETTLE`, and is told to replay mon from #1001 on top of it.
6. **A damaged piece that went in can be built on.** Finish through #4000, report fri as damaged,
   forget it and add it again. `MOVE shop AT #4000` has 0 steps, and doesn't mention the damage.
7. **One mistyped year empties a database's catalog,** with no confirmation and no way back:
   `FORGET shop BEFORE 2072-01-01T00:00:00Z`. There's no sign-in, so any local user may send it.
8. **An everyday expiry is refused whole** if its moment falls between a full backup and its last
   partial. That's the open question in NOTES.md. A `MOVE` of a finished restore that's never
   confirmed blocks expiry too, and `DATABASES` doesn't mark that database.

### What else I tried, and found right
- 4,478 random nights against a model of my own with real commit times, many ties and mixed zones:
  32,740 plans, 8,745 finished replies and 261 kills. No step skipped or repeated a transaction, and
  each plan got as late as any could. Short plans, and those for a transaction, were no slower than
  the quickest fresh chain. Those nights never entered a wrong description.
- The edges of times, zones, transaction numbers, load times, names and the line's length. Also a
  line cut off by a disconnect, 3,000 lines sent at once, HTTP, and a reply sent as a request.
- Eight clients sending the same `CONFIRM` or `DONE` at once, 200 times. Each counted once.
- A million pieces with the longest names, as chains, partials of one base, overlapping logs and
  tied full backups, with 20 restores under way. A plan took about 0.2 s, forgetting 50,000 pieces
  0.8 to 1.2 s, and starting after a kill 10 s. It used 1.1 GB of memory.
- A data folder reached by a link, and a second server on it, which is refused. With its journal
  halved, emptied, altered or missing, the server won't start. When the folder was swapped for a
  copy while in use, the next write still went to the old one, and 3 s later writes were refused.
