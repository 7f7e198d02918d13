// Takes back the acceptances whose changes have grown by more than a tenth since they were made.
import ./changes { Change }
import ./decisions { Decided, accepted_in }
import ./old_saves
import ./review { Review }
import ./weights { weigh, weight_of }

// An acceptance that its change has outgrown.
pub data Lapse { change: Change, accepted_weight: Int, weight: Int }

fn accepted_weight_of(decided: Map<Text, Decided>, key: Text) -> Int {
  decided.get(key)?.weight else old_saves.missing_weight
}

spec fn has_outgrown(weight: Int, accepted_weight: Int) -> Bool {
  weight > 0 and 10 * weight > 11 * accepted_weight
}

spec fn is_outgrown(change: Change, decided: Map<Text, Decided>, review: Review) -> Bool {
  key = change.key(review.both)
  decided.get(key)?.decision == :accepted
    and has_outgrown(weight_of(change, review), accepted_weight_of(decided, key))
}

pub spec fn has_none_outgrown(decided: Map<Text, Decided>, review: Review) -> Bool {
  every change in review.changes { not is_outgrown(change, decided, review) }
}

spec fn is_true_lapse(lapse: Lapse, decided: Map<Text, Decided>, review: Review) -> Bool {
  key = lapse.change.key(review.both)
  decided.get(key)?.decision == :accepted
    and lapse.accepted_weight == accepted_weight_of(decided, key)
    and lapse.weight == weight_of(lapse.change, review)
    and has_outgrown(lapse.weight, lapse.accepted_weight)
}

// The heaviest change comes first.
pub fn end_outgrown(edit decided: Map<Text, Decided>, review: Review) -> List<Lapse> {
  claim has_none_outgrown(decided, review)

  // A decision that stays is just as it was, with the same remembered weight.
  claim every key, made in decided { (old decided).get(key) == made }

  // Nothing else is taken back, and each lapse is reported with its true weights.
  claim every key, made in old decided {
    decided.get(key) == made or any lapse in result { lapse.change.key(review.both) == key }
  }

  claim every lapse in result { is_true_lapse(lapse, old decided, review) }

  lapses = lapses_in(decided, review)
  ended = Set.of(lapses.map(lapse => lapse.change.key(review.both)))
  decided.retain((key, _) => not ended.has(key))
  lapses.sorted_by(lapse => -lapse.weight)
}

fn lapses_in(decided: Map<Text, Decided>, review: Review) -> List<Lapse> {
  claim every lapse in result { is_true_lapse(lapse, decided, review) }
  claim every change in review.changes {
    not is_outgrown(change, decided, review) or any lapse in result { lapse.change == change }
  }

  accepted = accepted_in(decided, review)
  var lapses = List<Lapse>()
  for at, weight in weigh(accepted, review) {
    invariant every lapse in lapses { is_true_lapse(lapse, decided, review) }
    invariant every change in accepted[..at] {
      not is_outgrown(change, decided, review) or any lapse in lapses { lapse.change == change }
    }

    accepted_weight = accepted_weight_of(decided, accepted[at].key(review.both))
    if weight > 0 and weight - accepted_weight / 10 > accepted_weight {
      lapses.push(Lapse { change: accepted[at], accepted_weight, weight })
    }
  }

  lapses
}
