// What's on the Builds screen: two builds, each a listing or a report, and the team rules.
import json { Json }
import ./digest { Digest }
import ./example
import ./old_saves
import ./rules
import ./source { Source }

pub data Pasted is Json {
  previous: Text,
  latest: Text,
  rules: Text = "",
  previous_digest: Digest? = none,
  latest_digest: Digest? = none,
}

pub const example_builds = Pasted { previous: example.previous, latest: example.latest }

pub fn Pasted.new(take previous: Source, take latest: Source, rules_text: Str) -> Pasted {
  Pasted {
    previous: previous.text,
    latest: latest.text,
    rules: rules_text,
    previous_digest: previous.digest,
    latest_digest: latest.digest,
  }
}

pub fn Pasted.previous_source(self) -> Source {
  Source { text: @previous, digest: @previous_digest }
}

pub fn Pasted.latest_source(self) -> Source { Source { text: @latest, digest: @latest_digest } }

pub fn Pasted.has_builds_of(self, other: Pasted) -> Bool {
  @previous_source() == other.previous_source() and @latest_source() == other.latest_source()
}

// What's saved may have been written by hand, or by another version of the page.
pub fn read_saved(saved: Str) -> Pasted? {
  found = try json.try_decode<Pasted>(saved)
  _ = rules.parse(found.rules) catch _ { return none }
  Pasted(try readable(found.previous_source()), try readable(found.latest_source()), found.rules)
}

fn readable(take saved: Source) -> Source? {
  if saved.is_readable() { saved } else { old_saves.as_listing(saved) }
}
