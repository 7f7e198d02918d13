// What becomes of the reversals through any run of corrections. The components are all alike, so
// that a split often gives one a new partner, and a name comes to mean another reference.
import ./builders { plan_with }
import ./changes { Change }
import ./choices { Choices }
import ./listing
import ./renames { Corrections, Names }
import ./review { Review }
import ./slow_models { plain_subject, superseded }

type Few = Int where 0 <= it < 4

// The first component is the app, which both builds have.
data Drawn { hundreds: [Few; 4], references: [(Few, Few); 6] }

type Step = reverse(picks: u16) | split(Few) | pair(previous: Few, latest: Few)

fn name_of(slot: Few, build: Int) -> Text {
  if slot == 0 { "app" } else { "pay-{build}.{slot}" }
}

fn Drawn.listing(self, build: Int) -> Text {
  sizes = List.filled_by(4, slot => "{name_of(slot, build)} {100 * @hundreds[slot] + 1000}")
  references = @references.map(((from, to)) => "{name_of(from, build)} -> {name_of(to, build)}")
  (sizes + references).join("\n")
}

fn correct(edit corrections: Corrections, step: Step, review: Review) {
  match step {
    :split(pick) => if review.pairing.renames.get(pick) is some(rename) {
      corrections.unpair(rename.names(review.previous, review.latest))
    }
    :pair(previous, latest) =>
      corrections.pair(Names { previous: name_of(previous, 1), latest: name_of(latest, 2) })
    else => panic("a reversal isn't a correction")
  }
}

fn subjects_in(review: Review) -> List<Text> {
  review.changes.map(change => plain_subject(change, review))
}

test "through any corrections, a change is reversed just if the developer reversed it" (
  previous: Drawn,
  latest: Drawn,
  steps: [Step; 12],
) {
  builds = (listing.parse(previous.listing(1)), listing.parse(latest.listing(2)))
  var choices = Choices {}, wanted = Set<Text>()
  var review = Review(builds.0, builds.1, choices.corrections)
  for step in steps {
    if step is :reverse(picks) {
      for at, change in review.changes {
        if (picks >> (at % 16)) & 1 == 1 { continue }
        choices.decide([change], :reversed, review)
        wanted.add(plain_subject(change, review))
      }
    } else {
      before = copy review
      correct(edit choices.corrections, step, before)
      review = Review(builds.0, builds.1, choices.corrections)
      (had, has) = (subjects_in(before), subjects_in(review))
      expect choices.follow_correction(before, review).dropped
        == had.count(subject => wanted.has(subject) and not has.has(subject))
      for subject in superseded(before, review) { wanted.swap_remove(subject) }
    }

    reversed = plan_with(choices, review).reversed
    for change in review.changes {
      expect reversed.has(change) == wanted.has(plain_subject(change, review))
    }
  }
}
