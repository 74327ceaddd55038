# Notes

## Rules that must always hold
1. No case is decided unless every neighbor's notice was on time for its hearing's first date, and each
   later date was set on the day of the one before. A neighbor leaves a case's list only with a reason on
   the public record.
2. No case is decided without the town's quorum. With one, a variance is approved exactly when it has the
   town's number of yes votes, however many members stepped aside. A recused member counts toward neither
   the quorum nor the result.
3. A board member on the roll, even one who was added to it, can vote until the hearing's day ends. There's
   no decision that day until they've voted or recused.
4. A vote stays as it was cast, and in the count, through any later recusal, change of role, continuance or
   arrival. An arrival also changes no condition, and takes nobody off the roll. Only a clerk ends a
   hearing at which a vote was cast.
5. A vote counts only from a member who attended, or personally certified reviewing, every sitting of that
   hearing at which the case was heard. A night that ends with a motion standing is always such a sitting.
6. A vote that names conditions counts only toward a motion with just those conditions.
7. An approval's conditions stay with the land through every sale and split, and show on its later
   cases. A parcel has no condition that an approval didn't impose.
8. A decision is final, and nothing is ever taken off the record. The history says just what happened.
9. Each role does only its own job, and nobody votes for someone else or votes twice.
10. Nothing that applicants file or withdraw keeps the board from signing in and deciding an ordinary case.

## Other rules
**Public access and accounts**
- Cases are public from filing, with their notices, votes, reasons for recusal and the names of the
  accounts that acted. Neighbors appear only as parcel numbers.
- Anyone may join, as an applicant, and file on any parcel, since a tenant or a buyer may apply. A parcel
  may have several open cases, so a stranger's can't block the owner's. It does block a split, until a
  clerk withdraws it.
- A sale doesn't move an open case. The seller is still its applicant and can withdraw it, and nobody can
  hand it to the buyer.
- An account's name is whatever its holder chose, up to 64 bytes, and case is ignored. Nobody checks it,
  even if it's an email address or looks just like another, as `mayor` does with a Cyrillic о. So the admin
  should ask a person for their account before giving a role.
- An account has one role, and can't be renamed, deleted or have a lost password reset. The admin gives
  the role to a new account instead, and that member has to recuse again from any open case.
- The service knows accounts and not people, and catches no conflict of interest beyond a case's applicant
  being on its roll. A member can sit on a case that they filed from another account, or vote from a new
  account after recusing, and an applicant who is made a clerk can run their own case.

**Notice**
- The clerk's list of neighbors is the required notices. The service has no map, so it can't tell that a
  neighbor was never listed. Newspaper notices and posted signs aren't tracked.
- A defect in notice voids a date whenever it's found before the decision, even after the votes. Until
  it's mended, the case can be postponed or withdrawn.
- A notice is on time if it's sent at least the notice period before the hearing's first date, in calendar
  days, in the town's time zone. A first date that leaves no room for that is refused.
- A notice may be logged after the fact, until the decision, but can't be dated in the future or before
  the first date was set. Each neighbor has one, and changing it takes a correction with a reason.
- Neighbors can be added to a hearing, and needn't be registered parcels. One can be dropped only as a new
  date is set, and stays off later dates unless the clerk lists it again.
- A hearing keeps the notice period, quorum and votes needed that were in force when its first date was set.

**Voting**
- The motion and the votes happen on the hearing's date, which ends at midnight. The decision may be
  recorded later.
- A motion and a decision need valid notice. Once a motion is put, voting goes on even if notice falls
  out of order, and the votes decide the case only if it's mended.
- A motion names the members present, who have to make a quorum and can't include the applicant, and
  the conditions. It can be replaced until the first vote, and the new one has only the roll that it names.
- On the hearing's day, the clerk can add a member who came late or was left off, from the motion until the
  decision. Nothing makes the clerk do so, and the decision doesn't wait for a member who isn't on the roll.
- A member can't put themselves on the roll, and one who was seated after the motion can be added. So the
  clerk's choice of roll can settle the result.
- An added member's name is read as one on a motion's roll is, so a blank one, or one of over 200 bytes,
  gets 400. Recused members on the roll count toward its limit of 100.
- Taking a member off the board gets 409 `voting_open` while any case awaits their vote: it's the
  hearing's day, they're on the motion's roll, and they've neither voted nor recused.
- A vote's `conditions` may be any list of texts, so one that no motion could have gets 409
  `motion_changed` too. A null gets 400.
- Taking part means voting yes or no. A vote is final, and stands if its member later leaves the board.
- A member may recuse until the decision is recorded, unless they've voted on the case's current hearing
  date (409 `already_voted`). After a postponement they may. A recusal that an older build saved after a
  vote still keeps that vote out of the count, and repeating it gets 409 `recused`.
- Without a quorum there's no decision, and the case stays open.
- With a quorum, the yes votes needed are the whole test. So 3 to 4 approves if 3 are needed, and 3 to 0
  is a denial if 4 are.

**Continuances**
- A continuance has to give `present`, even if it's empty. Leaving it out, or a null, gets 400.
- As on a motion's roll, a name that's given twice counts once, and a recused member is listed but isn't
  counted. So a `present` of only recused members gets 409 `no_quorum`, and isn't an empty sitting.
- The clerk's `present` is taken as true, and needn't match the roll of a motion that was standing. It can't
  be corrected, and a review can't be taken back.
- An empty sitting that an older build saved over a motion stays empty, and needs no review.
- A case's applicant who is on the board may certify a review, but still can't be on its roll.
- A review that comes after a motion doesn't put its member on the roll. The clerk can then add them.
- If a hearing's day passes with no continuance and no vote, the case can only go on by a postponement.

**Postponement and withdrawal**
- A postponement ends the hearing. The next one needs its own notices and votes, and has no sittings, while
  neighbors and recusals carry over. What happened at the old one stays in the history.
- A case that an older build left unscheduled has no neighbors to carry over, so its next date needs no
  reason to leave one off.
- Once a vote is cast, a clerk can't postpone or withdraw the case, unless its notice proves invalid or
  voting ends without a quorum.
- That takes no second person. A clerk can void a finished vote by adding a neighbor and postponing, and
  the votes are then only in the history.

**Parcels**
- A parcel number is 1 to 40 capitals, digits, dashes and dots, and starts with a capital or a digit.
- A split is refused while the parcel has an open case. It retires the parcel's number, and registers
  each lot under a number that isn't in use, so don't register the lots first. Each lot starts with the
  parcel's owner and all of its conditions. Earlier cases stay under the old number.
- A lot that's registered before its split has none of the land's conditions, and the split gets 409
  `parcel_exists`. Nothing can remove that lot, or link it to its parcel.
- A case shows the conditions that are on its parcel today, each with the approval that imposed it.
- A condition can't be lifted, even by a later approval, and parcels can't be merged.

**Sizes**
- An owner, an address or a venue is up to 200 bytes, and a request, a reason or a condition 2,000.
  None may be blank, but one of only invisible characters, such as a zero-width space, is accepted.
- An account files up to 500 cases. A hearing has 1 to 2,000 neighbors, and a motion up to 100 members
  and 50 conditions. A split makes 2 to 200 lots, and gets 413 if their copies of the conditions come to
  over 64 MiB, in which case split the land in stages.
- A request that itself lists over 2,000 `neighbors` gets 400. It's 409 `too_many_neighbors` when they
  pass 2,000 along with those that the case already has.
- A request's body is up to 1 MiB. A clerk's new date may be 24 MiB, memory allowing, so that it can drop
  every neighbor with the longest reason.
- When applicants' share of memory is full, a filing's or a withdrawal's other refusals come before its 507.
  An applicant who is on the board gets that 507 too, and one who is a clerk doesn't.
- The notice period is 0 to 365 days, and the quorum and the votes needed are 1 to 100.
