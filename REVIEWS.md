# Reviews

## 2027-01-07, at 605b1be

**No bug found.** These were tried over HTTP on the built server, letting a day pass by a restart in
another time zone:
- **Rules.** The notice deadline and the day after it; recusals, arrivals, continuances and reviews where
  they meet; votes and decisions after midnight; a change of the town's rules during a hearing; and
  conditions through two splits, a sale and a restart.
- **Input.** 40 odd account names, impossible and distant dates, repeated and unknown JSON fields, bad
  queries and cursors, lots that repeat a number, and paging through hearings on one date.
- **Callers.** Each step on a case from a guest, a stranger and the admin; repeated idempotency keys, also
  after a restart; and 150 races of decisions, arrivals, a vote and a withdrawal.
- **Storage.** A kill during writes lost nothing that had been answered. A journal that lacked its last
  writes, and a second server on the same folder, were both refused at startup.
- **Size.** 2,000 notices logged one at a time, 2,000 neighbors dropped with the longest reasons, a split
  past 64 MiB, and votes on servers of 64 and 256 MB that strangers had filled.

### For the owner to decide
README.md or NOTES.md allows each of these, but each could hurt someone. All were seen with a quorum of 3
and 3 votes needed. The worst come first.

1. **A finished vote can be thrown away.** The board votes 0 to 3, and the applicant's withdrawal gets 409
   `vote_begun`. The clerk adds a neighbor who was left off the list, meaning to log their timely notice
   next. In between, the withdrawal gets 200, and the notice then gets 409 `case_closed`. Likewise a clerk
   can undo a 3 to 0 vote alone: add a made-up neighbor, postpone, and drop that neighbor from the new date.
   The votes are then only in the history. Should only a clerk end a case that has votes, and should
   voiding them take a second person?
2. **An applicant can leave before a late member is added.** Of three on the roll, two vote no and the third
   recuses. The applicant withdraws at once, and adding a fourth member gets 409 `case_closed`. Should the
   votes bind the applicant until the day ends, now that an arrival can restore the quorum?
3. **The clerk can choose the result by choosing the roll.** With three members on it voting 2 to 1, a
   fourth's yes gets 409 `not_present`, and the clerk records a denial. At 2 to 2, an account that joins and
   is given a seat only then can be added, and its yes approves the variance. Should a member be able to
   put themselves on the roll, and need to have been on the board when the motion was put?
4. **Strangers can lock members out of a small server.** Filings from 40 new accounts fill one of 64 MB.
   Members who are signed in can still vote, but every sign-in gets 503, even after a restart, and no filing
   can be removed. A member who misses the day is left out of the decision. At 256 MB, 130 accounts stopped
   all filing in 30 seconds, though sign-ins went on. Should filing take a clerk's approval of the account?
5. **Members who heard nothing can decide a case.** A motion is put to m1, m2 and m3, and the clerk continues
   the hearing with `"present":[]`, which can't be corrected. On the next night m4, m5 and m6 approve it
   with no review. Should an empty `present` be refused on a night that had a motion?
6. **A vote without `conditions` can approve a motion that its member never saw.** The clerk replaces a
   motion with one that has no conditions, and three plain yes votes approve it. Should the field be required?
7. **A lot that's registered before its split has none of the land's conditions.** The split then gets 409
   `parcel_exists`, and nothing can remove the lot or link it to its parcel. Should a split take over a
   number that has no cases?
8. **A sale doesn't move an open case.** The seller can still withdraw it after the land is sold. Should a
   clerk be able to hand it to the buyer?
9. **Accounts aren't people.** A recused member voted from a new account, an applicant who was made a clerk
   set their own hearing, and `mayоr`, with a Cyrillic о, joined beside `mayor`. Is the admin's care enough?
10. **A minority can approve.** With seven members, 3 to 4 is `approved`. Should an approval also need more
    yes votes than no votes?

## 2027-01-07, at 57b5804

**One bug found.** This review looked where the one above didn't.

### Bug: on a full server, ordinary steps on a small case get 507, including a vote
**Input.** Start the built server with `STET_MEMORY=256M`, no notice period, a quorum of 3, 3 votes needed,
and members m1 to m5. Set up each case below on a parcel of its own, with any hearing today and its notices
logged. Then have strangers file cases with 2,000-byte requests until one gets 507, which takes 111
accounts. Before each step, file again until 507, as test/flooded.stet does. 64M gives the same answers.

| The case | The step |
|-|-|
| 20 neighbors, 12-0 to 12-19. The motion has m1 to m5 and "No higher than 6 feet", and stands 2 to 2 | m5 votes yes, with an `Idempotency-Key` |
| The same neighbors and condition, with m1 to m4 on the roll | The clerk adds m5, with an `Idempotency-Key` |
| 2 neighbors, and no motion | The clerk puts one to m1 to m5, with 5 conditions of 200 bytes |
| 2 neighbors, and a motion with 10 conditions of 200 bytes, voted 3 to 0 | The clerk records the decision |
| 2 neighbors | m1 recuses, with a reason of 1,000 bytes |
| Unscheduled | The clerk sets a date, with 30 neighbors |

**The right answer** is 200 for each. NOTES.md says that a clerk's and a board member's steps go on when
memory is nearly full, "so that a flood of filings doesn't stop a vote", and rule 7 says that m5 can vote.
TICKET.md asks the same of an arrival. Both except only very large cases, and NOTES.md says that one of 500
neighbors and 20 sittings goes on.

**The program** answered each with 507 `memory`, "there's no room to save it", and again 30 seconds later.
The next day, the first case was `denied`, 2 to 2, where m5's yes would have approved it.
- In another run, steps like these were still refused two minutes after the last filing, and most of them
  after a restart too. They all passed once the server had 1 GB.
- On the same full server, a vote or an arrival with no key got 200, and so did a motion with 3 conditions
  of 100 bytes, and a recusal of 500 bytes. A vote with a key got 200 with 2 or 30 neighbors, and 507 with
  10 or 20.

### Also tried, with no bug found
- **Upgrades.** Data from the builds at f83ed79 and 423a383, with cases at each stage, read the same and went
  on through arrivals, a continuance and decisions. Both builds refused to start on data with an arrival.
- **Time,** in scenes that aren't committed. Either side of midnight on a notice deadline and on the 23-hour
  day when summer time begins, a clock that's set back, 365 days' notice of a leap day, and a continuance of
  90 and 91 days.
- **Callers.** One idempotency key on another case, with another body, from another member, after a refusal
  and on `/join` and `/login`. Old tokens after a new password and 200 changes of role, a second admin, and
  800 sign-ins on a full server.
- **Storage.** A full disk, a changed word in the journal, a data folder reached through a link, and the
  folder or its files replaced while in use.
- **Size and text.** Splits just under 64 MiB, a parcel with 5,000 conditions, every list of cases over 250
  with 2,000 neighbors each, a history of 210 of the largest motions, very long paths and cursors, and
  control characters in a reason.

### For the owner to decide
These are new, and the worst come first.

1. **An admin can never be removed.** After a restart with a new `ADMIN_NAME`, the new admin's change to the
   old one's role gets 403 `outranked`, and so does an admin's change to their own. The old admin could still
   make a clerk. Should the settings retire an admin who has left, or whose password was stolen?
2. **Behind a proxy, a stranger can keep a member from signing in.** With `HOSTS` set as README.md says, one
   client kept guessing m1's password. m1's right one, forwarded from another address, got 429 on all 22
   tries in two minutes, so a member who isn't signed in could miss the vote. With `STET_BEHIND_PROXY=https`,
   all 40 tries got in. Should README.md ask for that setting?
3. **A case that the first build postponed forgets its neighbors,** as NOTES.md says. One that had A and B
   took a new date with only A, and needed no reason for B. Should its list be read from its history?
4. **A reason can be invisible.** A lone zero-width space, or a NUL, is accepted as a withdrawal's reason,
   though a blank one is refused. Should a reason need a letter or a digit?
5. **Swapping the data folder under a running server can strand a write.** A vote that came just after the
   folder was replaced by a copy got 200, and was only in the old folder. Later writes got 503. Should
   README.md say how to back up and restore, and to stop the server first?
