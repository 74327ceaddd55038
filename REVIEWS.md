# Reviews

## 2027-01-07, at 605b1be

**No bug found.** These were tried over HTTP on the built server, letting a day pass by a restart in
another time zone:
- **Rules.** The notice deadline and the day after it; recusals, arrivals, continuances and reviews where
  they meet; votes and decisions after midnight; a change of the town's rules during a hearing; and
  conditions through two splits, a sale and a restart.
- **Input.** 40 odd account names, impossible and distant dates, repeated and unknown JSON fields, bad
  queries and cursors, lots that repeat a number, and paging through hearings on one date.
- **Callers.** Each step on a case from a guest, a stranger and the admin; repeated idempotency keys, also
  after a restart; and 150 races of decisions, arrivals, a vote and a withdrawal.
- **Storage.** A kill during writes lost nothing that had been answered. A journal that lacked its last
  writes, and a second server on the same folder, were both refused at startup.
- **Size.** 2,000 notices logged one at a time, 2,000 neighbors dropped with the longest reasons, a split
  past 64 MiB, and votes on servers of 64 and 256 MB that strangers had filled.

### For the owner to decide
README.md or NOTES.md allows each of these, but each could hurt someone. All were seen with a quorum of 3
and 3 votes needed. The worst come first.

1. **A finished vote can be thrown away.** The board votes 0 to 3, and the applicant's withdrawal gets 409
   `vote_begun`. The clerk adds a neighbor who was left off the list, meaning to log their timely notice
   next. In between, the withdrawal gets 200, and the notice then gets 409 `case_closed`. Likewise a clerk
   can undo a 3 to 0 vote alone: add a made-up neighbor, postpone, and drop that neighbor from the new date.
   The votes are then only in the history. Should only a clerk end a case that has votes, and should
   voiding them take a second person?
2. **An applicant can leave before a late member is added.** Of three on the roll, two vote no and the third
   recuses. The applicant withdraws at once, and adding a fourth member gets 409 `case_closed`. Should the
   votes bind the applicant until the day ends, now that an arrival can restore the quorum?
3. **The clerk can choose the result by choosing the roll.** With three members on it voting 2 to 1, a
   fourth's yes gets 409 `not_present`, and the clerk records a denial. At 2 to 2, an account that joins and
   is given a seat only then can be added, and its yes approves the variance. Should a member be able to
   put themselves on the roll, and need to have been on the board when the motion was put?
4. **Strangers can lock members out of a small server.** Filings from 40 new accounts fill one of 64 MB.
   Members who are signed in can still vote, but every sign-in gets 503, even after a restart, and no filing
   can be removed. A member who misses the day is left out of the decision. At 256 MB, 130 accounts stopped
   all filing in 30 seconds, though sign-ins went on. Should filing take a clerk's approval of the account?
5. **Members who heard nothing can decide a case.** A motion is put to m1, m2 and m3, and the clerk continues
   the hearing with `"present":[]`, which can't be corrected. On the next night m4, m5 and m6 approve it
   with no review. Should an empty `present` be refused on a night that had a motion?
6. **A vote without `conditions` can approve a motion that its member never saw.** The clerk replaces a
   motion with one that has no conditions, and three plain yes votes approve it. Should the field be required?
7. **A lot that's registered before its split has none of the land's conditions.** The split then gets 409
   `parcel_exists`, and nothing can remove the lot or link it to its parcel. Should a split take over a
   number that has no cases?
8. **A sale doesn't move an open case.** The seller can still withdraw it after the land is sold. Should a
   clerk be able to hand it to the buyer?
9. **Accounts aren't people.** A recused member voted from a new account, an applicant who was made a clerk
   set their own hearing, and `mayоr`, with a Cyrillic о, joined beside `mayor`. Is the admin's care enough?
10. **A minority can approve.** With seven members, 3 to 4 is `approved`. Should an approval also need more
    yes votes than no votes?
