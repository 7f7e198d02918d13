// Words the trimming lists, for the page and as Markdown to paste into a ticket or a chat.
import ./changes { Change }
import ./comparison { Comparison }
import ./plan { Plan }
import ./reach { root }
import ./routes { Routes }
import ./sizes
import ./trimming { TeamList, Trim }
import ./wording

const most_names = 8
const markup = ascii_set("\\`*_[<&~$")
const word_characters = ascii_set_where(c => c is 'a'..='z' | 'A'..='Z' | '0'..='9')

pub fn instruction(change: Change, both: Comparison) -> Text {
  match change {
    :added(it) if it.from == root => "Stop packaging {both.name(it.to)}"
    :added(it) => "Remove the reference from {both.name(it.from)} to {both.name(it.to)}"
    :removed(it) if it.from == root => "Package {both.name(it.to)} again"
    :removed(it) => "Restore the reference from {both.name(it.from)} to {both.name(it.to)}"
    :resized(c) => "Take {both.name(c)} back to its previous size"
  }
}

// What one reversal does to the app, or why it does nothing.
pub fn outcome(trim: Trim, both: Comparison, plan: Plan) -> Text {
  change = trim.changes[0]
  var sentences = List<Text>()
  if trim.leaving.size + trim.returning.size > 0 { sentences.push(movement(trim, both)) }
  for joint in plan.lists.joint_for(change) { sentences.push(joint_note(joint, change, both)) }
  if sentences.is_empty() { in_place(change, both, plan) } else { sentences.join(" ") }
}

pub fn movement(trim: Trim, both: Comparison) -> Text {
  if trim.leaving.is_empty() {
    return "Brings back {wording.names(trim.returning, both, most_names)}."
  }

  "Drops {wording.names(trim.leaving, both, most_names)}."
}

fn joint_note(joint: Trim, change: Change, both: Comparison) -> Text {
  others = wording.titles(joint.changes.filter(other => other != change), both)
  verb = if joint.leaving.is_empty() { "brings back" } else { "drops" }
  "Together with {others}, it {verb} {wording.names(joint.leaving + joint.returning, both)}."
}

// For a reversal that has no component counted under it, alone or jointly.
fn in_place(change: Change, both: Comparison, plan: Plan) -> Text {
  subject = match change {
    :added(reference) | :removed(reference) => reference.from
    :resized(component) => component
  }

  if not plan.projected.is_shipped[subject] {
    return "Not needed, since {both.name(subject)} leaves anyway."
  }

  match change {
    :added(reference) if not plan.projected.is_shipped[reference.to] =>
      "Needed for {both.name(reference.to)} to leave, {where_counted(reference.to, both, plan)}."
    :removed(reference) if not both.latest.is_shipped[reference.to] =>
      "{both.name(reference.to)} comes back, {where_counted(reference.to, both, plan)}."
    :added(reference) => {
      route = wording.route(Routes(plan.projected).to(reference.to), both)
      "{both.name(reference.to)} stays, through {route}."
    }
    :removed(reference) if not plan.after_cuts.is_shipped[reference.to] =>
      "Needed to keep {both.name(reference.to)} in the app."
    :removed(reference) => "{both.name(reference.to)} is in the latest build already."
    :resized(c) =>
      "From {sizes.exact(both.latest.bytes[c])} to {sizes.exact(both.previous.bytes[c])}."
  }
}

// In a circle, one reference can be the only way to another that leads to the same component. The
// first then has the whole figure, though both are reversed.
fn where_counted(component: Size, both: Comparison, plan: Plan) -> Text {
  trim = plan.lists.trim_moving(component) else panic("whatever leaves or returns is on a list")
  "which is counted under {wording.titles(trim.changes, both)}"
}

pub fn team_text(list: TeamList, both: Comparison, plan: Plan) -> Text {
  var text = "## {escaped(list.team)}\n\n"
  for trim in list.trims {
    text.add("- [ ] {item(instruction(trim.changes[0], both), trim, outcome(trim, both, plan))}\n")
  }

  text
}

pub fn whole_text(both: Comparison, plan: Plan, limit: Int) -> Text {
  projected = plan.projected.size
  var text = "# Trimming lists\n\n"
  text.add("The latest build is {sizes.exact(both.latest.size)}. With all of this done it's ")
  text.add("{sizes.exact(projected)}. {wording.verdict(projected - limit)}.\n")
  for list in plan.lists.teams { text.add("\n{team_text(list, both, plan)}") }

  if not plan.lists.joint.is_empty() { text.add("\n## Jointly\n\n") }
  for trim in plan.lists.joint {
    text.add("- {item(wording.series(trim.teams(both)), trim, movement(trim, both))}\n")
  }

  text
}

fn item(title: Str, trim: Trim, note: Str) -> Text {
  escaped("{title} ({sizes.exact_change(-trim.saving)}). {note}")
}

// Keeps Markdown from changing a name such as "__init__". It leaves one such as "card_scan" alone,
// which is safe, since a list may also be read as plain text.
fn escaped(text: Str) -> Text {
  var written = "", done = 0
  for at, byte in text.bytes {
    is_in_word = 0 < at < text.size - 1
      and word_characters.has(text[at - 1])
      and word_characters.has(text[at + 1])
    if markup.has(byte) and not (byte == '_' and is_in_word) {
      written.add("{text[done..at]}\\")
      done = at
    }
  }

  written + text[done..]
}
