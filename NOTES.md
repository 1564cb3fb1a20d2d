# Notes

## Open questions
- **Does an unreadable piece leave the database as it was?** We assume so, and a new route may keep
  the steps that are done. The technician is told to start over if a piece went in partly.
- **What happens to transaction numbers after a restore?** A restored database may use them again,
  and the catalog can't tell two such histories apart. We assume one history for each database
  name, so backups taken after a restore go under a new name.
- **Who may use the console?** The spec names no accounts. There's no sign-in, and the server
  listens only on the loopback address.

## Rules that must always hold
1. My chain starts with a full backup, and never skips or repeats a transaction.
2. I'm only told to put a partial backup straight on top of its own full backup.
3. The database that I restore never goes past the moment that I asked for.
4. I'm led only through a plan that I confirmed, and I never end up at an earlier moment unless I
   agreed to that very plan.
5. Once I report a piece as damaged, I'm not sent to it again.
6. I'm offered the quickest chain to my moment or, if there's none, to the latest one in reach.
7. Nothing that the console has acknowledged is lost if my connection or the server goes down.
