fn is_match(pattern: Str, name: Str) -> Bool { team_for(name, parse("{pattern} @Core")) == "Core" }

test "a pattern matches a whole name, or a folder that holds it" {
  pay = each("/src/pay/", "src/pay", "/src/pay", "src/pay/")
  expect ["src/pay", "src/pay/card.js", "src/pay/ui/card.js", "/src/pay/a"].all(
    it => is_match(pay, it)
  )
  expect not ["src/payroll.js", "src/pay.js", "lib/src/pay/a", "src", "src/Pay"].any(
    it => is_match(pay, it)
  )
}

test "a star stands for any characters, and nothing else is special" {
  expect is_match("node_modules/q*", "node_modules/qs") and is_match("*", "(bundler)")
  expect is_match("*.css", "src/ui/card.css") and not is_match("*.css", "src/card.css.js")
  expect is_match("**/pay/*.js", "src/app/pay/ui/card.js") and is_match("a*b", "ab")
  expect is_match("src/[id]?.js", "src/[id]?.js") and not is_match("src/?.js", "src/a.js")
}

test "the last match wins, and a pattern can have spaces and an @" {
  all = parse("""
    \u{feff}# Who owns what
    /src/ @Platform
      # An indented comment

    src/My Chart.js\t@ Data Viz  # A team with a space
    @acme/c#-kit @Kit\r
    src/pay @Payments
    src/pay/legacy* @Platform
    """)
  names = ["src/a", "src/My Chart.js", "@acme/c#-kit", "src/pay/a", "src/pay/legacy.js", "lib"]
  expect names.map(name => team_for(name, all) else "none")
    == ["Platform", "Data Viz", "Kit", "Payments", "Platform", "none"]
}

test "every bad line is refused by its number" {
  advice = "isn't a rule. Write a pattern, a space and a team, as in “/src/pay/ @Payments”."
  expect problems_in("/src/ @Core\n/src/pay/\n\n@Core\nlib @ # Soon\nlib@Core\n/ @Core")
      .map(it => "{it.line}: {it.message}")
    == [
      "2: “/src/pay/” {advice}",
      "4: “@Core” {advice}",
      "5: “lib @” {advice}",
      "6: “lib@Core” {advice}",
      "7: “/ @Core” has no pattern. Write * to match everything.",
    ]
  expect parse(each("", " \n# Nothing")).is_empty()
}

test "any text is either read or refused with a reason" (text: Text, name: Text) {
  _ = team_for(name, parse(text + each("", " @Core")) catch refusal {
    expect not refusal.problems.is_empty()
    return
  })
}

// Tries every length for each star.
fn plainly_matches(pattern: [u8], text: [u8]) -> Bool {
  first = pattern.first() else return text.is_empty()
  if first == '*' {
    return any at in 0..=text.size { plainly_matches(pattern[1..], text[at..]) }
  }

  text.first() == first and plainly_matches(pattern[1..], text[1..])
}

table Letter | text: Str {
  a          | "a"
  b          | "b"
  slash      | "/"
  star       | "*"
  nothing    | ""
}

test "a pattern matches just what a slow model says" (written: [Letter; 4], named: [Letter; 5]) {
  pattern = each("a", "*") + written.map(it => Text(it.text)).join("") + each("b", "*")
  name = "a{named.map(it => Text(it.text)).join("")}b"
  expect is_match(pattern, name) == any end in 0..=name.size {
    (end == name.size or name[end] == '/') and plainly_matches(pattern, name[..end])
  }
}
