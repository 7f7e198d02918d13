// All that the page announces, with its wording and its tone. No other file shows a toast.
import widgets/toasts
import ./changes { Change }
import ./choices { Ended }
import ./comparison { Comparison }
import ./lapses { Lapse }
import ./renames { Names }
import ./sizes
import ./wording

pub fn compared(ended: Ended, kept: Int, both: Comparison) {
  lapsed(ended.lapses, both)
  if kept > 0 {
    toasts.show("Kept {kept.with_noun("earlier decision", "earlier decisions")}.")
  }

  if ended.dropped > 0 {
    counted = ended.dropped.with_noun("decision", "decisions")
    toasts.show("Dropped {counted} about other changes. Undo goes back to the earlier builds.")
  }
}

pub fn corrected(ended: Ended, both: Comparison) {
  lapsed(ended.lapses, both)
  if ended.dropped > 0 {
    gone = ended.dropped.with_noun("decision whose change has", "decisions whose changes have")
    warn_at_length("Dropped {gone} gone. Undo brings {it_or_them(ended.dropped)} back.")
  }
}

pub fn opened_old_save(hidden: Int) {
  if hidden == 0 { return }
  gone = hidden.with_noun(
    "saved decision is about a change that has",
    "saved decisions are about changes that have",
  )
  warn_at_length("{gone} gone. Correcting the renames can bring {it_or_them(hidden)} back.")
}

fn lapsed(all: [Lapse], both: Comparison) {
  if all.is_empty() { return }
  items = all.map(
    it => "{it.change.title(both)} grew from {sizes.exact(it.accepted_weight)} to {sizes.exact(it.weight)}"
  )
  counted = all.size.with_noun("acceptance has", "acceptances have")
  warn_at_length("{counted} lapsed: {wording.series(items)}.")
}

fn it_or_them(count: Int) -> Str {
  if count == 1 { "it" } else { "them" }
}

fn warn_at_length(message: Str) { toasts.show(message, kind: :warning, duration: 20s) }

pub fn paired(names: Names) {
  toasts.show("Paired {names.previous} with {names.latest}.", kind: :success)
}

pub fn suggested(reversals: [Change], both: Comparison) {
  toasts.show("Reversed {wording.titles(reversals, both)}.", kind: :success)
}

pub fn found_no_way(has_acceptances: Bool, has_ignored_growth: Bool) {
  advice = if has_acceptances {
    "Take back an acceptance, or try a smaller cut by hand."
  } else {
    "Try a smaller cut by hand."
  }

  hint = if has_ignored_growth {
    " Small changes were ignored, so a lower size may help."
  } else {
    ""
  }

  toasts.show("No way to fit was found. {advice}{hint}", kind: :warning)
}

pub fn copied(what: Str) { toasts.show("Copied {what}.", kind: :success) }

// Returns whether the developer has asked for them back.
pub fn replaced_edits() -> Bool {
  await toasts.show_with_button("Your edits were replaced.", "Put them back")
}

pub table Failure    | message: Str {
  bad_limit          | "Write the limit as a size, such as 16 MB."
  bad_size_to_ignore | "Write a size, such as 100 B, or leave it empty."
  unreadable_file    | "That file couldn't be read as text."
  refused_copy       | "This browser wouldn't copy that. Try Download."
}

pub fn failed(failure: Failure) { toasts.show(failure.message, kind: :error) }
