// Two random builds, and the developer's corrections to their renames. A sketch knows what it wrote
// in each listing, so that tests needn't take the page's word for it.
import ./comparison { Comparison }
import ./listing
import ./renames { Corrections, Names }
import ./review { Review }

// There are only a few components, so that random references often share targets and form circles.
pub type Slot = Int where 0 <= it < 8
pub type Presence = both | previous | latest
pub type Renaming = kept | new_version | new_name
pub type Style = references_apart | references_inline

// The spellings of one team share a number.
pub table Team | written: Str  | number: Int {
  core         | "Team core"   | 1
  core_loud    | "TEAM CORE"   | 1
  growth       | "Team growth" | 2
  french       | "Équipe"      | 3
  french_small | "équipe"      | 3
  unaccented   | "Equipe"      | 4
  unnamed      | ""            | 0
}

pub data SketchedComponent {
  presence: Presence,
  previous_bytes: u16,
  latest_bytes: u16,
  is_resized: Bool,
  renaming: Renaming,
  previous_team: Team,
  latest_team: Team,
}

pub data SketchedReference { from: Slot, to: Slot, presence: Presence }
pub data SketchedEntry { slot: Slot, presence: Presence }

// A correction with no `latest` is about one component's own two names.
pub data SketchedCorrection { previous: Slot, latest: Slot?, is_paired: Bool }

type MoreEntries = List<SketchedEntry> where it.size <= 2

pub data Sketch {
  components: [SketchedComponent; 8],
  references: [SketchedReference; 20],
  has_entry: Bool,
  more_entries: MoreEntries,
  corrected: List<SketchedCorrection>,
  style: Style,
}

const first_names = ["app", "home", "pay", "chat", "video", "fonts", "scan", "db"]
const second_names = ["main", "feed", "wallet", "inbox", "player", "glyphs", "camera", "store"]

pub fn Sketch.review(self) -> Review {
  Review(listing.parse(@listing(:previous)), listing.parse(@listing(:latest)), @corrections())
}

pub fn Sketch.compared(self) -> Comparison { @review().both }

pub fn Sketch.corrections(self) -> Corrections {
  var corrections = Corrections {}
  for correction in @corrected {
    names = @names_in(correction)
    if correction.is_paired { corrections.pair(names) } else { corrections.unpair(names) }
  }

  corrections
}

pub fn Sketch.names_in(self, correction: SketchedCorrection) -> Names {
  Names {
    previous: @name(correction.previous, :previous),
    latest: @name(correction.latest else correction.previous, :latest),
  }
}

fn Presence.includes(self, side: Presence) -> Bool { self == :both or self == side }

pub fn Sketch.slots(self, side: Presence) -> List<Slot> {
  all: List<Slot> = [0, 1, 2, 3, 4, 5, 6, 7]
  all.filter(slot => slot == 0 or @components[slot].presence.includes(side))
}

pub fn Sketch.size(self, side: Presence) -> Int { @slots(side).sum(slot => @bytes(slot, side)) }

pub fn Sketch.name(self, slot: Slot, side: Presence) -> Text {
  match (side, @components[slot].renaming) {
    (:latest, :new_version) => "{first_names[slot]}-2"
    (:latest, :new_name) => second_names[slot]
    else => first_names[slot]
  }
}

pub fn Sketch.bytes(self, slot: Slot, side: Presence) -> Int {
  component = @components[slot]
  if side == :latest and component.is_resized {
    component.latest_bytes
  } else {
    component.previous_bytes
  }
}

fn Sketch.team_of(self, slot: Slot, side: Presence) -> Team {
  if side == :latest { @components[slot].latest_team } else { @components[slot].previous_team }
}

pub fn Sketch.team(self, slot: Slot, side: Presence) -> Text? {
  team = @team_of(slot, side)
  if team == :unnamed { none } else { team.written }
}

// A component's team as it's first written in the latest build, or failing that in the previous.
pub fn Sketch.shown_team(self, slot: Slot, side: Presence) -> Text? {
  all = [Presence.latest, :previous].flat_map(it => @slots(it).map(other => @team_of(other, it)))
  first = try all.first_where(team => team.number == @team_of(slot, side).number)
  if first == :unnamed { none } else { first.written }
}

// What a component refers to, which may have repeats and the component itself.
pub fn Sketch.targets(self, slot: Slot, side: Presence) -> List<Slot> {
  slots = @slots(side)
  listed = @references.filter(it => it.presence.includes(side) and it.from == slot)
  listed.map(it => it.to).filter(to => slots.has(to))
}

pub fn Sketch.declared_entries(self, side: Presence) -> List<Slot> {
  slots = @slots(side)
  first: List<Slot> = if @has_entry { [0] } else { [] }
  more = @more_entries.filter(it => it.presence.includes(side) and slots.has(it.slot))
  first + more.map(it => it.slot)
}

pub fn Sketch.listing(self, side: Presence) -> Text {
  var lines = List<Text>(), later_lines = List<Text>()
  for slot in @slots(side) {
    name = @name(slot, side)
    targets = @targets(slot, side).map(to => @name(to, side))
    var line = "{name} {@bytes(slot, side)}"
    if @team(slot, side) is some(team) { line.add(" @{team}") }
    match @style {
      :references_apart => later_lines.append(targets.map(target => "{name} -> {target}"))
      :references_inline => if not targets.is_empty() { line.add(" -> {targets.join(", ")}") }
    }

    lines.push(line)
  }

  entries = @declared_entries(side).map(slot => @name(slot, side))
  if not entries.is_empty() { later_lines.push("entry: {entries.join(", ")}") }
  (lines + later_lines).join("\n")
}
