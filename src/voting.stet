// A motion to approve a variance, and how its votes are counted.
import json { Json }
import server/store
import ./cases { Person }
import ./refusals { refused }
import ./words { Paragraph }

pub const max_roll_size = 100

pub type Headcount = Int where 1 <= it <= 100
pub type Conditions = List<Paragraph> where it.size <= 50, "can't be more than 50"

pub type Vote = yes | no
pub Vote is Json

pub type Outcome = approved | denied
pub Outcome is Json

pub data Recusal is Json { member: Text, reason: Paragraph }

// By account id.
pub type Recusals = Map<Text, Recusal>

// Board members in the order that they were listed, from account id to name. Nobody is on it twice.
pub type Roster = Map<Text, Text>

pub fn roster_of(members: [Person]) -> Roster {
  Map.of(members, member => (member.id, member.name))
}

pub type Motion {
  pub readonly conditions: Conditions,
  pub readonly present: Roster,                 // the roll
  pub readonly votes: Map<Text, Vote> = Map(),  // by account id
}

pub Motion is store.Row, Equal

pub fn Motion.new(present: [Person], conditions: Conditions) -> Motion {
  Motion { conditions, present: roster_of(present) }
}

pub fn Motion.add_to_roll(edit self, member: Person, recusals: Recusals) {
  if recusals.has(member.id) { fail refused(:recused) }
  if @present.has(member.id) { fail refused(:already_present) }
  if @present.size >= max_roll_size { fail refused(:roll_full) }
  @present[member.id] = member.name
}

pub fn Motion.cast(edit self, member_id: Str, vote: Vote, recusals: Recusals) {
  claim succeeds
    == (@present.has(member_id) and not recusals.has(member_id) and not (old @votes).has(member_id))
  claim if succeeds { @votes.get(member_id) == some(vote) }
  claim every other: Text {
    if other != member_id { @votes.get(other) == (old @votes).get(other) }
  }

  if recusals.has(member_id) { fail refused(:recused) }
  if not @present.has(member_id) { fail refused(:not_present) }
  if @votes.has(member_id) { fail refused(:already_voted) }
  @votes[member_id] = vote
}

pub fn Motion.check_as_read(self, conditions_read: List<Text>?) {
  claim succeeds == @is_as_read(conditions_read)

  if conditions_read is some(texts) and texts != @conditions { fail refused(:motion_changed) }
}

// A vote that doesn't say what its member read goes to whichever motion is before the board.
pub spec fn Motion.is_as_read(self, conditions_read: List<Text>?) -> Bool {
  opaque  // The proofs of the stored rules have no use for this.
  texts = conditions_read else return true
  texts.size == @conditions.size and every at in 0..texts.size { texts[at] == @conditions[at] }
}

pub fn Motion.awaits(self, member_id: Str, recusals: Recusals) -> Bool {
  @present.has(member_id) and not @has_voted_or_recused(member_id, recusals)
}

pub fn Motion.awaited_count(self, recusals: Recusals) -> Int {
  @present.count((id, _) => not @has_voted_or_recused(id, recusals))
}

fn Motion.has_voted_or_recused(self, member_id: Str, recusals: Recusals) -> Bool {
  @votes.has(member_id) or recusals.has(member_id)
}

pub data Tally { taking_part: Size, yes: Size }

// Saved data may have a member who voted and then stepped aside, and that vote isn't counted.
pub fn Motion.tally(self, recusals: Recusals) -> Tally {
  claim result.yes == @yes_votes(recusals)
  claim result.taking_part == @taking_part(recusals)

  var taking_part: Size = 0, yes: Size = 0
  for id, vote in @votes {
    if recusals.has(id) { continue }
    taking_part += 1
    if vote is :yes { yes += 1 }
  }

  Tally { taking_part, yes }
}

pub spec fn Motion.taking_part(self, recusals: Recusals) -> Int {
  @votes.count((id, _) => not recusals.has(id))
}

pub spec fn Motion.yes_votes(self, recusals: Recusals) -> Int {
  @votes.count((id, vote) => vote is :yes and not recusals.has(id))
}

// Returns none if there's no quorum.
pub fn Tally.outcome(self, quorum: Headcount, votes_needed: Headcount) -> Outcome? {
  if @taking_part < quorum { return none }
  if @yes >= votes_needed { :approved } else { :denied }
}

// Stepping aside can never be what gets a variance approved, or what makes up a quorum.
pub proof fn recusal_never_helps(
  motion: Motion,
  fewer: Recusals,
  more: Recusals,
  quorum: Headcount,
  needed: Headcount,
) {
  require every id, _ in fewer { more.has(id) }
  claim if motion.tally(more).outcome(quorum, needed) is some(:approved) {
    motion.tally(fewer).outcome(quorum, needed) is some(:approved)
  }

  claim if motion.tally(more).outcome(quorum, needed) is not none {
    motion.tally(fewer).outcome(quorum, needed) is not none
  }
}
