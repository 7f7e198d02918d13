// The choices as the browser keeps them. A decision is spread over three maps here, and nowhere
// else, so that a tab that's still running an earlier version of the page can read what's saved.
import json { Json }
import ./choices { Choices }
import ./decisions { Decided, Resize }
import ./example
import ./old_saves
import ./plan { Decision }
import ./renames { Corrections }
import ./review { Review }
import ./sizes { Bytes }

// The defaults are for old saves, which lack the later fields.
pub type SavedChoices {
  limit: Bytes = example.limit,
  ignore_under: Bytes = 0,
  corrections: Corrections = Corrections {},
  decisions: Map<Text, Decision> = Map(),
  weights: Map<Text, Int> = Map(),
  sizes: Map<Text, Resize> = Map(),
  pub readonly has_old_keys: Bool = true,
}

pub SavedChoices is Json { has_old_keys as "is_from_earlier_page" }

pub fn SavedChoices.new(choices: Choices) -> SavedChoices {
  var saved = SavedChoices {
    limit: choices.limit,
    ignore_under: choices.ignore_under,
    corrections: choices.corrections,
    has_old_keys: false,
  }

  for key, made in choices.decided {
    saved.decisions[key] = made.decision
    if made.weight is some(weight) { saved.weights[key] = weight }
    if made.sizes is some(sizes) { saved.sizes[key] = sizes }
  }

  saved
}

pub fn SavedChoices.choices(self) -> Choices {
  var decided = Map<Text, Decided>()
  for key, decision in @decisions {
    decided[key] = Decided { decision, weight: @weights.get(key), sizes: @sizes.get(key) }
  }

  Choices { limit: @limit, ignore_under: @ignore_under, corrections: @corrections, decided }
}

pub fn SavedChoices.set(edit self, choices: Choices) {
  has_old_keys = copy @has_old_keys
  self = SavedChoices(choices)
  @has_old_keys = has_old_keys
}

pub fn SavedChoices.change<R>(edit self, make_change: pure fn(edit Choices) -> R) -> R {
  var changed = @choices()
  answer = make_change(edit changed)
  @set(changed)
  answer
}

// Returns the number of decisions that have no change.
pub fn SavedChoices.upgrade_keys(edit self, review: Review) -> Int {
  @has_old_keys = false
  @change(it => old_saves.upgrade_keys(edit it.decided, review, it.corrections))
}
