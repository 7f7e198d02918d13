// The names that decisions are kept under, since a component's number changes when a build is
// edited. They're saved, so their spelling can't change.
import ./comparison { Comparison }
import ./reach { root }

// Each component is a word. Only a lasting key is a `resized_pair`.
pub type Key =
  | added(from: Text, to: Text)
  | removed(from: Text, to: Text)
  | resized(Text)
  | resized_pair(previous: Text, latest: Text)

// A report's path can have spaces, so that it could pass for "the build", or for two names with an
// arrow between them. Few do, and looking is quicker than replacing.
pub fn word_for_name(name: Str) -> Text {
  if name.has(' ') { name.replace(" ", "\u{a0}") } else { name }
}

pub fn word_for(component: Size, both: Comparison) -> Text {
  name = both.name(component)
  if component == root { name } else { word_for_name(name) }
}

pub fn Key.text(self) -> Text {
  match self {
    :added(from, to) => "added {from} → {to}"
    :removed(from, to) => "removed {from} → {to}"
    :resized(word) => "resized {word}"
    :resized_pair(previous, latest) => "resized {previous} → {latest}"
  }
}

// Reads back a change's own key, and not a lasting one.
pub fn read_key(text: Str) -> Key? {
  (kind, some(rest)) = text.cut(' ') else return none
  match (kind, rest.cut_text(" → ")) {
    ("added", (from, some(to))) => :added(from, to)
    ("removed", (from, some(to))) => :removed(from, to)
    ("resized", _) => :resized(rest)
    else => none
  }
}

// A key that no correction to the renames alters. A reference has the names of the build that has
// it, and a change in size is about one pair. It's never another change's own key.
pub fn Key.lasting(self, former: Map<Text, Text>) -> Key {
  match self {
    :removed(from, to) => :removed(former.get(from) else from, former.get(to) else to)
    :resized(word) => :resized_pair(former.get(word) else word, word)
    :added(_, _) | :resized_pair(_, _) => self
  }
}

// Under the word for each component that was renamed, the word for its previous name.
pub fn former_words(both: Comparison) -> Map<Text, Text> {
  var found = Map<Text, Text>()
  for label in both.labels {
    found[word_for_name(label.name)] = word_for_name(label.former_name else continue)
  }

  found
}
