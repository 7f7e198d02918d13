// Reads the text that describes a build. Each line is one of these, or a comment after `#`:
//
//     checkout  310 KB  @Payments  -> receipts, crypto
//     checkout -> network
//     entry: app
import ./build { Build, Component }
import ./sizes

pub data Problem { line: Size, message: Text }
pub data Unreadable { problems: List<Problem> }

// A name is only looked up once every line has been read, so the lines can come in any order.
type Mention { line: Size, name: Text }

type Reader {
  components: List<Component> = [],
  positions: Map<Text, Size> = Map(),
  references: List<(Mention, List<Mention>)> = [],
  entries: List<Mention> = [],
  problems: List<Problem> = [],
}
  claim every at, component in @components { @positions.get(component.name) == at }
  claim every _, at in @positions { at < @components.size }

// Fails with every problem in the text, in the order of their lines.
pub fn parse(text: Str) -> Build fails Unreadable {
  var reader = Reader {}
  for index, line in tidied(text).lines() { reader.read_line(index + 1, without_comment(line)) }

  build = reader.finish()
  if not reader.problems.is_empty() {
    fail Unreadable { problems: reader.problems.sorted_by(problem => problem.line) }
  }

  build
}

// Text from a file, a spreadsheet or a chat can have characters that look like others, or like
// nothing.
pub fn with_plain_spaces(text: Str) -> Text {
  text.replace("\u{feff}", "").replace("\u{a0}", " ").replace("\t", " ")
}

fn tidied(text: Str) -> Text { with_plain_spaces(text).replace("→", "->") }

// A `#` inside a word is part of a name, as in "c#-runtime".
pub fn without_comment(line: Str) -> Str {
  if line.starts_with("#") { "" } else { line.cut_text(" #").0.trim() }
}

fn mentions(line: Size, names: Str) -> List<Mention> {
  names.replace(",", " ").words().list().map(name => Mention { line, name })
}

fn Reader.read_line(edit self, line: Size, text: Str) {
  if text.is_empty() { return }
  if text.strip_prefix("entry: ") is some(names) { return @entries.append(mentions(line, names)) }

  (head, targets) = text.cut_text("->")
  (name, details) = head.trim().cut(' ')
  if name.is_empty() {
    return @report(line, "Put a component's name before the arrow.")
  }

  if details is some(written) {
    @add_component(line, name, written)
  } else if targets is none {
    @add_component(line, name, "")
  }

  if targets is some(names) {
    @references.push((Mention { line, name }, mentions(line, names)))
  }
}

// A component with a bad size is still added, so that the lines which refer to it aren't blamed.
fn Reader.add_component(edit self, line: Size, name: Str, details: Str) {
  if @positions.has(name) { return @report(line, "“{name}” is listed twice.") }

  (size, team) = details.cut('@')
  bytes = sizes.parse(size)
  if size.is_blank() {
    @report(line, "“{name}” needs a size after a space, as in “{name} 120 KB”.")
  } else if bytes is none {
    @report(line, "“{size.trim()}” isn't a size. Write one such as 120 KB, and an @ before a team.")
  }

  @positions[name] = @components.size
  @components.push(Component { name, bytes: bytes else 0, team: team_named(team else "") })
}

fn team_named(text: Str) -> Text? {
  if text.is_blank() { none } else { text.trim() }
}

fn Reader.finish(edit self) -> Build {
  if @components.is_empty() and @references.is_empty() and @problems.is_empty() {
    @report(1, "List at least one component, as in “app 120 KB”.")
  }

  var references = Set<(Size, Size)>()
  for (source, targets) in @references.take() {
    from = @look_up(source)
    for target in targets {
      to = @look_up(target) else continue

      // A component's reference to itself can't keep anything in the app.
      if from is some(known) and known != to { references.add((known, to)) }
    }
  }

  var entries = Set<Size>()
  for entry in @entries.take() { entries.add(@look_up(entry) else continue) }

  Build(@components, references.into_list(), entries.into_list())
}

fn Reader.look_up(edit self, mention: Mention) -> Size? {
  if @positions.get(mention.name) is some(position) { return position }
  @report(mention.line, "“{mention.name}” has no line that gives its size.")
  none
}

fn Reader.report(edit self, line: Size, take message: Text) {
  @problems.push(Problem { line, message })
}
