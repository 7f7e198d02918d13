// All that follows from the developer's decisions.
import json { Json }
import ./bundle { Bundle }
import ./changes { Change }
import ./projection { is_projection, project }
import ./reach { Reference, is_reachable }
import ./review { Review }
import ./trimming { Lists, Trim, counts_each_move_once, is_true_trim }

// An accepted change stays in the app just as an undecided one does, but it has been looked at.
pub type Decision = accepted | reversed
pub Decision is Json

pub type Plan {
  pub readonly decisions: Map<Change, Decision>,
  pub readonly reversed: Set<Change>,
  pub readonly projected: Bundle,
  pub readonly lists: Lists,

  // The app as it would be if the cuts were made, and nothing was restored.
  pub readonly after_cuts: Bundle,
}
  claim every change: Change {
    @reversed.has(change) == (@decisions.get(change) == :reversed)
  }
  // No list drops anything that the projected app can still reach.
  claim every trim in @lists.all() {
    every c in trim.leaving { not is_reachable(@projected.wiring.references, none, c) }
  }

// A saved decision about a change that these builds don't have is ignored.
pub fn Plan.new(review: Review, saved: Map<Text, Decision>) -> Plan {
  spec latest = review.both.latest
  claim every change, decision in result.decisions {
    review.changes.has(change) and saved.get(change.key(review.both)) == decision
  }

  claim every change in review.changes {
    if saved.has(change.key(review.both)) { result.decisions.has(change) }
  }

  claim is_projection(review.both, result.reversed, result.projected)
  claim is_projection(review.both, cuts_in(result.reversed), result.after_cuts)

  // The lists that the teams are handed.
  claim result.lists.saving() == latest.size - result.projected.size
  claim result.lists.is_sorted_by_team(review.both)
  claim every trim in result.lists.all() {
    is_true_trim(trim, latest, result.projected, result.reversed)
  }

  claim every change in result.reversed {
    any list in result.lists.teams {
      any trim in list.trims { trim.changes == [change] }
    }
  }

  claim every list in result.lists.teams { list.trims.all_distinct(trim => trim.changes) }
  claim counts_each_move_once(result.lists.all(), latest, result.projected)

  var decisions = Map<Change, Decision>(), reversed = Set<Change>()
  for change in review.changes {
    decision = saved.get(change.key(review.both)) else continue
    decisions[change] = decision
    if decision == :reversed { reversed.add(change) }
  }

  projected = project(review.both, reversed)
  trims = trimming.trims(review.both.latest, projected, reversed)
  lists = trimming.by_team(review.both, trims)
  proof trimming.order_does_not_matter(trims, lists.all(), review.both.latest, projected)
  after_cuts = project(review.both, cuts_in(reversed))
  Plan { decisions, reversed, projected, lists, after_cuts }
}

fn cuts_in(reversed: Set<Change>) -> Set<Change> {
  claim every change: Change {
    result.has(change) == (reversed.has(change) and change is :added(_))
  }

  Set.of(reversed.keys().filter(change => change is :added(_)))
}

// What a reversed change saves without help from any other.
pub fn Plan.own_trim(self, change: Change) -> Trim? {
  for list in @lists.teams {
    if list.trims.first_where(trim => trim.changes.has(change)) is some(trim) { return trim }
  }

  none
}

// What a cut would free: all that the reference alone keeps in the latest build, less whatever a
// restored one leads to as well.
pub fn Plan.freed_by_cutting(self, reference: Reference, latest: Bundle) -> List<Size> {
  claim every c: Size {
    result.has(c)
      == (latest.ships(c)
        and not is_reachable(latest.wiring.references, reference, c)
        and not is_reachable(@projected.wiring.references, reference, c))
  }

  stays_in_latest = latest.wiring.reached(cut: reference)
  stays_in_projected = @projected.wiring.reached(cut: reference)
  var freed = List<Size>()
  for c in 0..latest.count() {
    if latest.is_shipped[c] and not stays_in_latest[c] and not stays_in_projected[c] {
      freed.push(c)
    }
  }

  freed
}
