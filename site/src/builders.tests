// Makes comparisons, reviews and plans for the tests, by the page's own code.
import ./changes { Change }
import ./choices { Choices }
import ./comparison { Comparison }
import ./listing
import ./plan { Decision, Plan }
import ./renames { Corrections }
import ./review { Review }
import ./sizes { Bytes }
import ./small { Small }
import ./weights

pub fn compared(previous_text: Str, latest_text: Str) -> Comparison {
  (previous, latest) = (listing.parse(previous_text), listing.parse(latest_text))
  Comparison(previous, latest, renames.pair_up(previous, latest, Corrections {}))
}

pub fn review_of(previous: Str, latest: Str) -> Review {
  Review(listing.parse(previous), listing.parse(latest), Corrections {})
}

pub fn renames_in(
  previous_text: Str,
  latest_text: Str,
  corrections: Corrections = Corrections {},
) -> List<Text> {
  (previous, latest) = (listing.parse(previous_text), listing.parse(latest_text))
  found =
    renames.pair_up(previous, latest, corrections).renames.map(it => it.names(previous, latest))
  found.map(names => "{names.previous} is {names.latest}").sorted()
}

// The changes that have these keys, such as "added app → chat".
pub fn named(both: Comparison, keys: [Str]) -> Set<Change> {
  all = changes.between(both)
  Set.of(
    keys.map(key => all.first_where(it => it.key(both) == key) else panic("no change is {key}"))
  )
}

pub fn small_under(size: Bytes, review: Review, plan: Plan) -> Small {
  Small.under(size, weights.stakes_in(review), plan.reversed)
}

// Two bits of `picks` decide each change. Half of them are reversed, and a quarter accepted.
pub fn plan_of(review: Review, picks: u64) -> Plan {
  var saved = Map<Text, Decision>()
  for at, change in review.changes {
    match (picks >> (2 * at % 64)) & 3 {
      0 => continue
      2 => saved[change.key(review.both)] = :accepted
      else => saved[change.key(review.both)] = :reversed
    }
  }

  Plan(review, saved)
}

// It has every decision that's kept, so that a test sees one that should have been dropped.
pub fn plan_with(choices: Choices, review: Review) -> Plan {
  Plan(review, Map.of(choices.decided.keys(), key => (key, choices.decided[key].decision)))
}
