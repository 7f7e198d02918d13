// Team rules, from their box to the table of changes.
import test_tabs { BrowserTab, css }
import ./page_helpers {
  compare_both, is_accepted, open_with, pair_by_hand, paste_over, projected, split, teams,
}

with test_tabs

fn shop(bytes: Int, card_team: Str = "", more: Str = "") -> Text {
  """
    src/main.js {bytes} -> src/pay/card.js, src/payroll.js
    src/pay/card.js {bytes} {card_team} -> node_modules/stripe
    src/payroll.js {bytes}
    node_modules/stripe {bytes} -> node_modules/qs
    node_modules/qs {bytes}
    {more}
    """
}

const two_rules = "/src/ @Platform\n/src/pay/ @Payments"

fn compare_rules(tab: BrowserTab, text: Str) {
  tab.click("Builds")
  paste_over(tab, "Team rules", text)
  tab.click("Compare")
}

fn compare_shops(tab: BrowserTab, card_team: Str, more: Str) {
  compare_both(tab, shop(100, card_team, more), shop(110, card_team, more))
}

test "rules give files their teams, and packages follow their files" {
  set_time_limit(2m)
  tab = open_with(shop(100), shop(110))
  compare_rules(tab, two_rules)
  expect teams(tab) == ["Platform", "Payments", "Platform", "Payments", "Payments"]

  tab.click("Accept node_modules/qs")
  compare_rules(tab, "{two_rules}\nnode_modules/q* @Core")
  expect teams(tab) == ["Platform", "Payments", "Platform", "Payments", "Core"]
  expect is_accepted(tab, "node_modules/qs")

  tab.click("Undo")
  expect teams(tab)[4] == "Payments"
  tab.click("Builds")
  expect tab.value("Team rules") == two_rules
  expect tab.texts(css(".teamless")) == List.filled(2, "Every component has a team.")

  shared = "src/payroll.js -> node_modules/qs"
  compare_shops(tab, "", shared)
  expect teams(tab) == ["Platform", "Payments", "Platform", "Payments", "No team"]
  tab.click("Builds")
  expect tab.texts(css(".teamless")) == List.filled(2, "1 component is left without a team.")

  compare_shops(tab, "@Risk", shared)
  tab.reload()
  expect teams(tab) == ["Platform", "Risk", "Platform", "Risk", "No team"]
}

test "a package that two teams now share keeps its previous team" {
  tab = open_with(shop(100), shop(110, more: "src/payroll.js -> node_modules/qs"))
  compare_rules(tab, two_rules)
  expect teams(tab)[4] == "Payments"
  tab.click("Builds")
  expect tab.texts(css(".teamless"))[1]
    == "0 components are left without a team. 1 more takes its team from the other build."
}

test "the count follows a rename, and is there before the other build is" {
  tab = open_with("map-1 100 @Maps", "map-2 100")
  tab.click("Builds")
  expect tab.texts(css(".teamless"))[1].starts_with("0 components are left")
  tab.type("Previous build", "")
  expect tab.texts(css(".teamless")) == ["1 component is left without a team."]
}

test "a bad rule is refused by its number, and rules wait for Compare" {
  tab = open_with("app 1", "app 2")
  tab.click("Builds")
  tab.type("Team rules", "app @Core\n/src/pay/")
  expect tab.texts(css(".rules .danger")) == [
    "Line 2: “/src/pay/” isn't a rule. Write a pattern, a space and a team, as in “/src/pay/ @Payments”.",
  ]
  expect tab.is_disabled("Compare")
  tab.type("Team rules", "app @Core")
  tab.reload()
  expect teams(tab) == ["No team"]
  tab.click("Go back to them")
  tab.click("Compare")
  expect teams(tab) == ["Core"]
}

test "new rules keep even a decision that a correction has hidden" {
  tab = open_with("app 1 -> map-1\nmap-1 100", "app 1 -> map-2\nmap-2 120")
  tab.click("Reverse map-2")
  split(tab, "map-2")
  compare_rules(tab, "* @Core")
  pair_by_hand(tab, "map-1", "map-2")
  expect projected(tab) == "101 B"
}

test "the rules stay when the builds are replaced, and can be had back if they're discarded" {
  tab = open_with("app 1", "app 2")
  tab.click("Builds")
  tab.type("Team rules", "* @Core")
  tab.click(each("Clear both", "Fill in the example"))
  expect tab.value("Team rules") == "* @Core"
  tab.click("Discard edits")
  expect tab.value("Team rules") == ""
  tab.click("Put them back")
  expect tab.value("Team rules") == "* @Core"
}
