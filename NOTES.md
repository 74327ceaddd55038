# Notes

## Open questions for the owner
- **Which notices are required?** The spec names only neighbors. The clerk lists their parcel numbers
  when setting a date, and each one listed is required. The service has no map, so it can't tell that
  a neighbor was left off. Newspaper notices and posted signs aren't tracked.
- **Is the number of yes votes the whole test?** It is here. If a town asks for 3 and seats 7, a vote of
  3 to 4 approves, so the town should ask for more than half of its board.
- **Is a quorum that falls short of the yes votes a denial?** It is here, even if the vote is 3 to 0 with
  4 needed. A clerk who sees that coming can postpone before the first vote.
- **Can a condition be lifted?** The spec gives no way, so there's none, even by a later approval.
  Merging parcels isn't supported either.

## Rules that must always hold
1. No case is decided on a hearing date for which a neighbor's notice was late or missing.
2. No case is decided without a quorum, and a recused member counts toward neither the quorum nor
   the result.
3. A variance is approved exactly when it has the town's number of yes votes, however many members
   stepped aside.
4. An approval's conditions stay with the land through every sale and split, and show on its later
   cases.
5. A decision is final, and nothing is ever taken off the record.
6. Each role does only its own job, and nobody votes for someone else or votes twice.
