// Turns the reversed changes into a list of work for each team.
//
// The savings come from the same ledger as the growth does. It's asked to explain the difference
// between the latest build and the projected one.
import ./bundle { Bundle }
import ./changes { Change }
import ./comparison { Comparison }
import ./ledger { Line }
import ./reach { is_reachable }

// A saving and the reversals that it takes. There are several if it's shared baggage. It's negative
// if they put something back.
pub data Trim {
  changes: List<Change>,
  leaving: List<Size> = [],
  returning: List<Size> = [],
  saving: Int = 0,
}

pub data TeamList { key team: Text, trims: List<Trim>, saving: Int }

pub data Lists { teams: List<TeamList>, joint: List<Trim> }

// Every reversal has a trim of its own, even if that saves nothing.
pub fn trims(latest: Bundle, projected: Bundle, reversed: Set<Change>) -> List<Trim> {
  require latest.count() == projected.count()
  claim result.sum(trim => trim.saving) == latest.size - projected.size
  claim every trim in result {
    every c in trim.leaving { not is_reachable(projected.wiring.references, none, c) }
  }

  claim every trim in result {
    trim.leaving.is_empty() or trim.saving == trim.leaving.sum(c => latest.weight(c))
  }

  var found = List<Trim>(), idle = copy reversed
  for line in reverse ledger.explain(latest, projected) {
    trim = trim_for(line)
    if trim.changes is [only] { idle.swap_remove(only) }
    found.push(trim)
  }

  for change in idle { found.push(Trim { changes: [change] }) }
  found
}

// What the projection removes is what the latest build added, and the other way round.
fn trim_for(line: Line) -> Trim {
  Trim {
    changes: changes.behind(line.cause).map(change => change.opposite()),
    leaving: if line.cause is :removed(_) { line.components } else { [] },
    returning: if line.cause is :added(_) { line.components } else { [] },
    saving: -line.bytes,
  }
}

// The team that saves the most comes first.
pub fn by_team(both: Comparison, all: [Trim]) -> Lists {
  own = all.filter(trim => trim.changes.size == 1).sorted_by(trim => -trim.saving)
  teams = own.group_by(trim => trim.changes[0].team(both)).map((team, listed) => TeamList {
    team,
    trims: listed,
    saving: listed.sum(trim => trim.saving),
  })

  Lists {
    teams: teams.sorted_by(list => -list.saving),
    joint: all.filter(trim => trim.changes.size != 1),
  }
}

pub fn Lists.joint_for(self, change: Change) -> List<Trim> {
  @joint.filter(trim => trim.changes.has(change))
}

// The trim that takes a component out of the app, or brings it back.
pub fn Lists.trim_moving(self, component: Size) -> Trim? {
  all = @teams.flat_map(list => list.trims) + @joint
  all.first_where(trim => trim.leaving.has(component) or trim.returning.has(component))
}

pub fn Trim.teams(self, both: Comparison) -> List<Text> {
  Set.of(@changes.map(change => change.team(both))).into_list()
}
