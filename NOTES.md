# Notes

## Rules that must always hold
1. No case is decided unless every neighbor's notice was on time for its hearing's first date, and each
   later date was set on the day of the one before. A neighbor leaves a case's list only with a reason on
   the public record.
2. No case is decided without the town's quorum. With one, a variance is approved exactly when it has the
   town's number of yes votes, however many members stepped aside. A recused member counts toward neither
   the quorum nor the result.
3. A board member on the roll, even one who was added to it, can vote until the hearing's day ends. There's
   no decision that day until they've voted or recused.
4. A vote stays as it was cast, and in the count, through any later recusal, change of role, continuance or
   arrival. An arrival also changes no condition, and takes nobody off the roll. Only a clerk ends a
   hearing at which a vote was cast.
5. A vote counts only from a member who attended, or personally certified reviewing, every sitting of that
   hearing at which the case was heard. A night that ends with a motion standing is always such a sitting.
6. A vote that names conditions counts only toward a motion with just those conditions.
7. An approval's conditions stay with the land through every sale and split, and show on its later
   cases. A parcel has no condition that an approval didn't impose.
8. A decision is final, and nothing is ever taken off the record. The history says just what happened.
9. Each role does only its own job, and nobody votes for someone else or votes twice.
10. Nothing that applicants file or withdraw keeps the board from signing in and deciding an ordinary case.

## Other rules
These are the ones that neither SPEC.md nor README.md gives.

**Public access and accounts**
- Cases are public from filing, with their notices, votes, reasons for recusal and the names of the
  accounts that acted. Neighbors appear only as parcel numbers.
- An account's name is whatever its holder chose, up to 64 bytes, and case is ignored. Nobody checks it,
  even if it's an email address or looks just like another, as `mayor` does with a Cyrillic о. So the admin
  should ask a person for their account before giving a role.
- An account can't be renamed, deleted or have a lost password reset. The admin gives the role to a new
  account instead, and that member has to recuse again from any open case.
- The service knows accounts and not people, and catches no conflict of interest beyond a case's applicant
  sitting on it. A member can sit on a case that they filed from another account, or vote from a new
  account after recusing, and an applicant who is made a clerk can run their own case.
- Taking a member off the board gets 409 `voting_open` while any case awaits their vote.

**Notice**
- The clerk's list of neighbors is the required notices, and they needn't be registered parcels. The service
  has no map, so it can't tell that a neighbor was never listed. Newspaper notices and posted signs aren't
  tracked.
- A notice may be logged after the fact, until the decision. Each neighbor has one, and changing it takes a
  correction with a reason.
- A dropped neighbor stays off later dates unless the clerk lists it again.

**The roll and the votes**
- The clerk alone chooses the roll, and that can settle the result. Nothing makes the clerk add a member,
  the decision doesn't wait for one who isn't on it, and one who was seated after the motion can be added.
- On a roll or in a continuance's `present`, a name that's given twice counts once, and a recused member is
  listed but isn't counted. So a `present` of only recused members gets 409 `no_quorum`, and isn't an empty
  sitting.
- A continuance's `present` is taken as true, and needn't match the roll of a motion that was standing. It
  can't be corrected, and a review can't be taken back.
- A review doesn't put its member on the roll. A case's applicant who is on the board may certify one.
- A null gets 400 as a continuance's `present` or a vote's `conditions`. Those conditions may be any list of
  texts, so one that no motion could have gets 409 `motion_changed`.
- If a hearing's day passes with no continuance and no vote, the case can only go on by a postponement.

**Parcels**
- A parcel number is 1 to 40 capitals, digits, dashes and dots, and starts with a capital or a digit.
- An open case stays with its applicant through a sale, so the seller can withdraw it and the buyer can't.
- A split retires the parcel's number, and earlier cases stay under it. It registers each lot under a number
  that isn't in use, so don't register the lots first. The split would get 409 `parcel_exists`, and nothing
  can remove such a lot or give it the land's conditions.
- A case shows the conditions that are on its parcel today, each with the approval that imposed it.
- A later approval can't lift a condition, and parcels can't be merged.

**Data that an older build saved**
- A recusal that came after its member's vote keeps that vote out of the count, and repeating it gets 409
  `recused`.
- An empty sitting needs no review, even if a motion was standing.
- A case that was postponed before neighbors were carried over has none, so its next date needs no reason to
  leave one off.

**Sizes**
- An owner, an address, a venue or a member's name in a request is up to 200 bytes, and a request, a reason
  or a condition 2,000. None may be blank, but one of only invisible characters, such as a zero-width space,
  is accepted.
- An account files up to 500 cases. A hearing has 1 to 2,000 neighbors, and a motion up to 50 conditions.
  Recused members count toward a roll's limit of 100. A split makes 2 to 200 lots, and gets 413 if their
  copies of the conditions come to over 64 MiB, in which case split the land in stages.
- A request that itself lists over 2,000 `neighbors` gets 400. It's 409 `too_many_neighbors` when they
  pass 2,000 along with those that the case already has.
- A request's body is up to 1 MiB. A clerk's new date may be 24 MiB, memory allowing, so that it can drop
  every neighbor with the longest reason.
- When applicants' share of memory is full, a filing's or a withdrawal's other refusals come before its 507.
  An applicant who is on the board gets that 507 too, and one who is a clerk doesn't.
- The notice period is 0 to 365 days, and the quorum and the votes needed are 1 to 100.
