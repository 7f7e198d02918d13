// The choices as the browser keeps them. A decision is spread over three maps here, and nowhere
// else, so that a tab that's still running an earlier version of the page can read what's saved.
import json { Json }
import ./choices { Choices }
import ./decisions { Decided, Resize }
import ./example
import ./plan { Decision }
import ./renames { Corrections }
import ./sizes { Bytes }

// The defaults are for old saves, which lack the later fields.
pub type SavedChoices {
  limit: Bytes = example.limit,
  ignore_under: Bytes = 0,
  corrections: Corrections = Corrections {},
  decisions: Map<Text, Decision> = Map(),
  weights: Map<Text, Int> = Map(),
  sizes: Map<Text, Resize> = Map(),
  pub is_from_earlier_page: Bool = true,
}

pub SavedChoices is Json

pub fn SavedChoices.new(choices: Choices) -> SavedChoices {
  var saved = SavedChoices {
    limit: choices.limit,
    ignore_under: choices.ignore_under,
    corrections: choices.corrections,
    is_from_earlier_page: false,
  }

  for key, made in choices.decided {
    saved.decisions[key] = made.decision
    if made.weight is some(weight) { saved.weights[key] = weight }
    if made.sizes is some(sizes) { saved.sizes[key] = sizes }
  }

  saved
}

pub fn SavedChoices.choices(self) -> Choices {
  var decided = Map<Text, Decided>()
  for key, decision in @decisions {
    decided[key] = Decided { decision, weight: @weights.get(key), sizes: @sizes.get(key) }
  }

  Choices { limit: @limit, ignore_under: @ignore_under, corrections: @corrections, decided }
}

pub fn SavedChoices.change<R>(edit self, make_change: pure fn(edit Choices) -> R) -> R {
  var changed = @choices()
  answer = make_change(edit changed)
  self = SavedChoices { ..SavedChoices(changed), is_from_earlier_page: @is_from_earlier_page }
  answer
}
