// Reads the team rules. Each line is a pattern and a team, or a comment after `#`:
//
//     /src/pay/  @Payments
import ./listing { Problem, Unreadable }
import ./paths

// `pieces` are what lies between a pattern's stars. The last of them ends with a slash.
pub type Rule { pieces: List<Text>, pub readonly team: Text }
  claim @pieces.size > 0

// Fails with every problem in the text, in the order of their lines.
pub fn parse(text: Str) -> List<Rule> fails Unreadable {
  var found = List<Rule>(), problems = List<Problem>()
  for index, whole_line in listing.with_plain_spaces(text).lines() {
    line = listing.without_comment(whole_line)
    if line.is_empty() { continue }

    // An @ that starts a name, or is inside one, doesn't start the team.
    (written, rest) = line.cut_text(" @")
    (pattern, team) = (paths.without_end_slashes(written.trim()), (rest else "").trim())
    if team.is_empty() or pattern.is_empty() {
      problems.push(Problem { line: index + 1, message: complaint(line, pattern) })
    } else {
      found.push(Rule { pieces: "{pattern}/".split('*').list().map(it => Text(it)), team })
    }
  }

  if not problems.is_empty() { fail Unreadable { problems } }
  found
}

pub fn problems_in(text: Str) -> List<Problem> {
  _ = parse(text) catch refusal { return refusal.problems }
  []
}

fn complaint(line: Str, pattern: Str) -> Text {
  if pattern.is_empty() {
    return "“{line}” has no pattern. Write * to match everything."
  }

  "“{line}” isn't a rule. Write a pattern, a space and a team, as in “/src/pay/ @Payments”."
}

// The last match wins.
pub fn team_for(name: Str, rules: [Rule]) -> Text? {
  path = "{paths.without_end_slashes(name)}/"
  rules.last_where(rule => rule.matches(path))?.team
}

// With a slash after both, a whole name is matched just as a folder that holds it is.
fn Rule.matches(self, path: Str) -> Bool {
  var rest = path.strip_prefix(@pieces[0]) else return false
  for piece in @pieces[1..] {
    rest = rest[(rest.find_bytes(piece) else return false) + piece.size..]
  }

  true
}
