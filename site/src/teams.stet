// Team names that differ only in case are one team, which the page always spells one way.
import unicode
import ./build { Build }

fn written_in(build: Build) -> List<Text> { build.components.filter_map(it => it.team) }

spec fn first_with(key: Text, written: [Text]) -> Text? {
  written.first_where(team => unicode.fold_full(team) == key)
}

pub spec fn first_spelling(team: Text?, previous: Build, latest: Build) -> Text? {
  name = team else return none
  key = unicode.fold_full(name)
  in_latest = first_with(key, written_in(latest))
  if in_latest is none { first_with(key, written_in(previous)) } else { in_latest }
}

pub type Spellings { by_folded_name: Map<Text, Text> }

pub fn Spellings.new(previous: Build, latest: Build) -> Spellings {
  claim every team: Text? { result.of(team) == first_spelling(team, previous, latest) }

  written = written_in(latest) + written_in(previous)
  var by_folded_name = Map<Text, Text>()
  for at, team in written {
    invariant every key: Text { by_folded_name.get(key) == first_with(key, written[..at]) }

    _ = by_folded_name.get_or_insert(unicode.fold_full(team), team)
  }

  Spellings { by_folded_name }
}

pub fn Spellings.of(self, team: Text?) -> Text? { @by_folded_name.get(unicode.fold_full(try team)) }
