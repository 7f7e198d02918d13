// Team names that differ only in case are one team, which the page always spells one way.
import unicode
import ./build { Build }

// The team on each line that has one, with the latest build's lines first.
fn written_in(previous: Build, latest: Build) -> List<Text> {
  latest.components.filter_map(it => it.team) + previous.components.filter_map(it => it.team)
}

spec fn first_with(key: Text, written: [Text]) -> Text? {
  written.first_where(team => unicode.fold_full(team) == key)
}

pub spec fn first_spelling(team: Text?, previous: Build, latest: Build) -> Text? {
  name = team else return none
  first_with(unicode.fold_full(name), written_in(previous, latest))
}

pub type Spellings { by_folded_name: Map<Text, Text> }

pub fn Spellings.new(previous: Build, latest: Build) -> Spellings {
  claim every team: Text? { result.of(team) == first_spelling(team, previous, latest) }

  written = written_in(previous, latest)
  var by_folded_name = Map<Text, Text>()
  for at, team in written {
    invariant every key: Text { by_folded_name.get(key) == first_with(key, written[..at]) }

    _ = by_folded_name.get_or_insert(unicode.fold_full(team), team)
  }

  Spellings { by_folded_name }
}

pub fn Spellings.of(self, team: Text?) -> Text? { @by_folded_name.get(unicode.fold_full(try team)) }
