// Turns the reversed changes into a list of work for each team.
//
// The savings come from the same ledger as the growth does. It's asked to explain the difference
// between the latest build and the projected one.
import ./bundle { Bundle }
import ./changes { Change }
import ./comparison { Comparison }
import ./ledger { Cause, Hold, Line, is_true_line, pulls_in }
import ./reach { Reference, is_reachable }

part proofs/trimming

// A saving and the reversals that it takes. There are several if it's shared baggage. It's negative
// if they put something back.
pub data Trim {
  changes: List<Change>,
  leaving: List<Size> = [],
  returning: List<Size> = [],
  saving: Int = 0,
}

pub data TeamList { key team: Text, trims: List<Trim>, saving: Int }

pub data Lists { teams: List<TeamList>, joint: List<Trim> }

// Whether the reversals account for every way in which the projection differs from the latest
// build.
pub spec fn differs_only_by(latest: Bundle, projected: Bundle, reversed: Set<Change>) -> Bool {
  (before, after) = (latest.wiring.references, projected.wiring.references)
  latest.count() == projected.count()
    and (every r in before { after.has(r) or reversed.has(:added(r)) })
    and (every r in after {
      if latest.ships(r.from) { before.has(r) or reversed.has(:removed(r)) }
    })
    and every c in 0..latest.count() {
      if latest.ships(c) and latest.bytes[c] != projected.bytes[c] { reversed.has(:resized(c)) }
    }
}

pub spec fn is_true_trim(
  trim: Trim,
  latest: Bundle,
  projected: Bundle,
  reversed: Set<Change>,
) -> Bool {
  is_asked_for(trim, reversed)
    and moves_truly(trim, latest, projected)
    and saves_truly(trim, latest, projected)
    and names_its_doors(trim, latest, projected)
}

// A trim asks only for what the developer reversed.
pub spec fn is_asked_for(trim: Trim, reversed: Set<Change>) -> Bool {
  trim.changes.size > 0 and every change in trim.changes { reversed.has(change) }
}

// What a trim drops has no route left, and what it brings back has one. If it's a single cut, that
// cut is enough to drop it from the latest build, whatever the other teams cut.
pub spec fn moves_truly(trim: Trim, latest: Bundle, projected: Bundle) -> Bool {
  (every c in trim.leaving {
    latest.ships(c)
      and not is_reachable(projected.wiring.references, none, c)
      and match trim.changes {
        [:added(cut)] => not is_reachable(latest.wiring.references, cut, c)
        else => trim.changes.size >= 2
      }
  }) and every c in trim.returning { projected.ships(c) and not latest.ships(c) }
}

// Nobody has a part in a saving or a cost unless their reference pulls that component in, and a
// joint saving leaves out no cut that it takes.
pub spec fn names_its_doors(trim: Trim, latest: Bundle, projected: Bundle) -> Bool {
  (every c in trim.leaving {
    (every change in trim.changes {
      change is :added(door) and pulls_in(door, latest, projected, c)
    })
      and every door in latest.wiring.references {
        if trim.changes.size > 1 and pulls_in(door, latest, projected, c) {
          trim.changes.has(:added(door))
        }
      }
  })
    and every c in trim.returning {
      every change in trim.changes {
        change is :removed(door) and pulls_in(door, projected, latest, c)
      }
    }
}

// A saving is the bytes of what's dropped, brought back or resized, each counted once.
pub spec fn saves_truly(trim: Trim, latest: Bundle, projected: Bundle) -> Bool {
  if not (trim.leaving.all_distinct(c => c) and trim.returning.all_distinct(c => c)) {
    return false
  }

  if not trim.leaving.is_empty() {
    trim.returning.is_empty() and trim.saving == trim.leaving.sum(c => latest.weight(c))
  } else if not trim.returning.is_empty() {
    trim.saving == -trim.returning.sum(c => projected.weight(c))
  } else if trim.changes is [:resized(c)] and latest.ships(c) and projected.ships(c) {
    trim.saving == latest.bytes[c] - projected.bytes[c]
  } else {
    trim.saving == 0
  }
}

pub spec fn Trim.moves(self, component: Size) -> Bool {
  @leaving.has(component) or @returning.has(component)
}

// Whatever leaves or returns is in one trim, so no two teams are credited with it.
pub spec fn counts_each_move_once(all: [Trim], latest: Bundle, projected: Bundle) -> Bool {
  every c in 0..latest.count() {
    (if latest.ships(c) != projected.ships(c) {
      any trim in all { trim.moves(c) }
    })
      and every trim in all {
        every other in all {
          if trim.moves(c) and other.moves(c) { trim.changes == other.changes }
        }
      }
  }
}

// Every reversal has a trim of its own, even if that saves nothing.
pub fn trims(latest: Bundle, projected: Bundle, reversed: Set<Change>) -> List<Trim> {
  require latest.count() == projected.count()
  proved require differs_only_by(latest, projected, reversed)
  claim result.sum(trim => trim.saving) == latest.size - projected.size
  claim every trim in result { is_true_trim(trim, latest, projected, reversed) }
  claim every change in reversed {
    any trim in result { trim.changes == [change] }
  }

  claim result.all_distinct(trim => trim.changes)
  claim counts_each_move_once(result, latest, projected)

  lines = ledger.explain(latest, projected)
  var found = List<Trim>(), idle = copy reversed
  for at, line in reverse lines {
    invariant every trim in found { is_true_trim(trim, latest, projected, reversed) }
    invariant found.size == lines.size - at
    invariant found.sum(trim => trim.saving) == -lines[at..].sum(it => it.bytes)
    invariant every i, trim in found { is_trim_for(trim, lines[lines.size - 1 - i]) }
    invariant found.all_distinct(trim => trim.changes)
    invariant every change in idle {
      reversed.has(change) and every trim in found { trim.changes != [change] }
    }

    invariant every change in reversed {
      idle.has(change) or any trim in found { trim.changes == [change] }
    }

    trim = trim_for(line)
    proof line_makes_true_trim(line, trim, latest, projected, reversed)
    prove every i, other in found { other.changes != trim.changes } by {
      changes_tell_cause(trim.changes, line, lines[lines.size - 1 - i], latest, projected)
    }

    if trim.changes is [only] { idle.swap_remove(only) }
    found.push(trim)
  }

  proof each_move_is_counted_once(found, lines, latest, projected)
  for change in idle {
    invariant counts_each_move_once(found, latest, projected)
    invariant found.sum(trim => trim.saving) == latest.size - projected.size
    invariant every trim in found { is_true_trim(trim, latest, projected, reversed) }
    invariant found.all_distinct(trim => trim.changes)
    invariant every left in idle {
      if _rest.has(left) {
        every trim in found { trim.changes != [left] }
      }
    }

    invariant every wanted in reversed {
      _rest.has(wanted) or any trim in found { trim.changes == [wanted] }
    }

    found.push(Trim { changes: [change] })
  }

  found
}

// What the projection removes is what the latest build added, and the other way round.
fn trim_for(line: Line) -> Trim {
  claim is_trim_for(result, line)

  Trim {
    changes: changes.behind(line.cause).map(change => change.opposite()),
    leaving: if line.cause is :removed(_) { line.components } else { [] },
    returning: if line.cause is :added(_) { line.components } else { [] },
    saving: -line.bytes,
  }
}

pub spec fn Lists.all(self) -> [Trim] {
  claim every trim: Trim {
    result.has(trim) == (@joint.has(trim) or any list in @teams { list.trims.has(trim) })
  }

  @teams.flat_map(list => list.trims) + @joint
}

pub spec fn Lists.saving(self) -> Int {
  @teams.sum(list => list.saving) + @joint.sum(trim => trim.saving)
}

// A list has only its team's work, and shows the sum of it.
pub spec fn TeamList.is_true(self, both: Comparison) -> Bool {
  @saving == @trims.sum(trim => trim.saving) and every trim in @trims {
    trim.changes.size == 1 and trim.changes[0].belongs_to(@team, both)
  }
}

// No team has two lists, and only what isn't one reversal's is joint.
pub spec fn Lists.is_sorted_by_team(self, both: Comparison) -> Bool {
  @teams.all_distinct(list => list.team)
    and (every list in @teams { list.is_true(both) })
    and every trim in @joint { trim.changes.size != 1 }
}

// The team that saves the most comes first.
pub fn by_team(both: Comparison, all: [Trim]) -> Lists {
  claim result.saving() == all.sum(trim => trim.saving)
  claim every trim: Trim { result.all().has(trim) == all.has(trim) }
  claim result.is_sorted_by_team(both)
  claim if all.all_distinct(trim => trim.changes) {
    every list in result.teams { list.trims.all_distinct(trim => trim.changes) }
  }

  own = all.filter(trim => trim.changes.size == 1).sorted_by(trim => -trim.saving)
  joint = all.filter(trim => trim.changes.size != 1)
  prove every trim: Trim { all.has(trim) == (own.has(trim) or joint.has(trim)) }
  proof distinct_after_filter(all)
  Lists { teams: team_lists(both, own), joint }
}

fn team_lists(both: Comparison, own: [Trim]) -> List<TeamList> {
  proved require every trim in own { trim.changes.size == 1 }
  claim result.sum(list => list.saving) == own.sum(trim => trim.saving)
  claim result.all_distinct(list => list.team)
  claim every list in result { list.is_true(both) }
  claim every list in result {
    every trim in list.trims { own.has(trim) }
  }

  claim every trim in own {
    any list in result { list.trims.has(trim) }
  }

  claim if own.all_distinct(trim => trim.changes) {
    every list in result { list.trims.all_distinct(trim => trim.changes) }
  }

  var lists = Map<Text, TeamList>()
  for at, trim in own {
    invariant lists.values().sum(list => list.saving) == own[..at].sum(it => it.saving)
    invariant every key, list in lists { list.team == key and list.is_true(both) }
    invariant every _, list in lists {
      every it in list.trims { own[..at].has(it) }
    }

    invariant every it in own[..at] {
      any _, list in lists { list.trims.has(it) }
    }

    invariant if own.all_distinct(it => it.changes) {
      every _, list in lists { list.trims.all_distinct(it => it.changes) }
    }

    team = trim.changes[0].team(both)
    edit list = lists.get_or_insert(team, TeamList { team, trims: [], saving: 0 })
    list.trims.push(trim)
    list.saving += trim.saving
  }

  lists.values().sorted_by(list => -list.saving)
}

pub fn Lists.joint_for(self, change: Change) -> List<Trim> {
  @joint.filter(trim => trim.changes.has(change))
}

// The trim that takes a component out of the app, or brings it back.
pub fn Lists.trim_moving(self, component: Size) -> Trim? {
  all = @teams.flat_map(list => list.trims) + @joint
  all.first_where(trim => trim.leaving.has(component) or trim.returning.has(component))
}

pub fn Trim.teams(self, both: Comparison) -> List<Text> {
  Set.of(@changes.map(change => change.team(both))).into_list()
}
