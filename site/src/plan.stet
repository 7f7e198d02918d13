// All that follows from the developer's decisions.
import json { Json }
import ./bundle { Bundle }
import ./changes { Change }
import ./projection { project }
import ./review { Review }
import ./trimming { Lists, Trim }

// An accepted change stays in the app just as an undecided one does, but it has been looked at.
pub type Decision = accepted | reversed
pub Decision is Json

pub type Plan {
  pub readonly decisions: Map<Change, Decision>,
  pub readonly reversed: Set<Change>,
  pub readonly projected: Bundle,
  pub readonly lists: Lists,
}

// A saved decision about a change that these builds don't have is ignored.
pub fn Plan.new(review: Review, saved: Map<Text, Decision>) -> Plan {
  var decisions = Map<Change, Decision>(), reversed = Set<Change>()
  for change in review.changes {
    decision = saved.get(change.key(review.both)) else continue
    decisions[change] = decision
    if decision == :reversed { reversed.add(change) }
  }

  projected = project(review.both, reversed)
  trims = trimming.trims(review.both.latest, projected, reversed)
  Plan { decisions, reversed, projected, lists: trimming.by_team(review.both, trims) }
}

// What a reversed change saves without help from any other.
pub fn Plan.own_trim(self, change: Change) -> Trim? {
  for list in @lists.teams {
    if list.trims.first_where(trim => trim.changes.has(change)) is some(trim) { return trim }
  }

  none
}

// The changes to put before the developer. An inner one only joins them once it's been decided.
pub fn Plan.agenda(self, review: Review) -> List<Change> {
  listed =
    review.changes.filter(change => not change.is_inner(review.both) or @decisions.has(change))
  listed.sorted_by(change => -review.charge(change))
}

pub fn Plan.undecided(self, review: Review) -> List<Change> {
  @agenda(review).filter(change => not @decisions.has(change))
}
