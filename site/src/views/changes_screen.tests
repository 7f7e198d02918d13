// The figures that these tests expect were added up by hand from the listings in example/.
import test_tabs { becomes_true, css, open_tab }
import ../page_helpers { decided, open_with, projection, rows, set_limit, split, teams, verdict }

with test_tabs

test "the waterfall leads from one build's size to the other's" {
  tab = open_tab("/")
  expect tab.texts(css(".balance .figure")) == [
    "14,090,748 B", "+3,675,324 B", "+2,643,280 B", "+395,960 B", "−136,600 B", "−616,930 B",
    "20,051,782 B",
  ]
  expect tab.is_visible("The five steps add up to +5,961,034 B.")
}

test "each change is listed with its charge, and with what reversing it would do" {
  tab = open_tab("/")
  expect rows(tab) == [
    "home → rewards", "sign-up → selfie-check", "payments → card-scan", "help → live-chat",
    "translations", "okhttp-4.12", "help → pdf-writer", "payments → pdf-writer", "ui-kit",
    "home → promo-banners",
  ]
  expect teams(tab) == [
    "Growth", "Identity", "Payments", "Support", "Platform", "Platform", "Support", "Payments",
    "Platform", "Growth",
  ]
  expect tab.texts(css(".changes .charge small")) == [
    "+1,466,950 B", "+1,028,312 B", "+722,972 B", "+457,090 B", "+382,320 B", "+13,640 B",
    "−136,600 B", "−616,930 B",
  ]
  expect tab.texts(css(".changes .saving")) == [
    "Saves 1.47 MB", "Saves 1.03 MB", "Saves 723 KB", "Saves 457 KB", "Saves 382 KB", "Saves 14 KB",
    "Saves 655 KB", "Saves nothing", "Adds 137 KB", "Adds 617 KB",
  ]
}

test "a shared circle is only saved by reversing its last holder" {
  tab = open_tab("/")
  tab.click("Reverse sign-up → selfie-check")
  expect projection(tab) == "Projected 19.02 MB · 1.03 MB less than the latest build"
  expect tab.texts(css(".changes .saving"))[1..3] == ["Saves 1.03 MB", "Saves 2.43 MB"]

  tab.click("Reverse payments → card-scan")
  expect projection(tab) == "Projected 16.59 MB · 3.46 MB less than the latest build"
  expect tab.texts(css(".changes .saving small"))
    == ["saves 1.71 MB jointly", "saves 1.71 MB jointly"]

  tab.click("Reverse home → rewards")
  expect verdict(tab) == "Fits, with 876 KB to spare"
}

test "accepting saves nothing, and a second press takes a decision back" {
  tab = open_tab("/")
  tab.click("Reverse home → promo-banners")
  expect projection(tab) == "Projected 20.67 MB · 617 KB more than the latest build"
  tab.click("Accept home → promo-banners")
  expect projection(tab) == "Projected 20.05 MB · the same as the latest build"
  expect decided(tab) == 1
  tab.click("Accept home → promo-banners")
  expect decided(tab) == 0
}

test "a suggestion makes the app fit, in one step to undo" {
  tab = open_tab("/")
  tab.click("Suggest a way to fit")
  expect tab.is_visible("Reversed payments → card-scan, sign-up → selfie-check and home → rewards.")
  expect verdict(tab) == "Fits, with 876 KB to spare"
  tab.click("See the trimming lists")
  expect tab.texts(css(".cards h2")) == ["Growth", "Identity", "Payments", "Jointly"]
  tab.click("Undo")
  expect verdict(tab) == "4.05 MB over the limit"
}

test "accepting the rest leaves the reversals, and leaves nothing to suggest" {
  tab = open_tab("/")
  tab.click("Reverse translations")
  tab.click("Accept the rest")
  expect tab.count(css(".changes .accept[aria-pressed=true]")) == 9
  tab.click("Suggest a way to fit")
  expect tab.has_text(css(".toast"), "No way to fit was found.")
  expect verdict(tab) == "3.67 MB over the limit"
  tab.click("Clear decisions")
  expect decided(tab) == 0
}

test "a suggestion that finds nothing mentions acceptances only if there are some" {
  tab = open_with("app 100", "app 100 -> maps, chat\nmaps 500\nchat 70")
  set_limit(tab, "99")
  (decision, advice) = each(
    ("", "Try a smaller cut by hand."),
    ("Reverse", "Try a smaller cut by hand."),
    ("Accept", "Take back an acceptance, or try a smaller cut by hand."),
  )
  if decision != "" { tab.click("{decision} app → chat") }
  tab.click("Suggest a way to fit")
  expect tab.is_visible("No way to fit was found. {advice}")
}

test "clearing the decisions leaves the limit and the corrections" {
  tab = open_tab("/")
  set_limit(tab, "18 MB")
  split(tab, "qr-scanner")
  tab.click("Reverse translations")
  tab.click("Clear decisions")
  expect verdict(tab) == "2.05 MB over the limit"
  expect tab.is_visible("Reverse payments → qr-scanner")
}

test "the changes fit beside the inspector on a small laptop" {
  tab = open_tab("/")
  tab.resize(1120, 800)
  (panel, button) = (tab.bounding_box(css(".changes")), tab.bounding_box("Reverse home → rewards"))
  expect button.x + button.width < panel.x + panel.width - 16.0
}

test "a change that's been searched for is the one that's reversed" {
  tab = open_tab("/")
  tab.type("Search the changes", "chat")
  expect becomes_true(1s, () => rows(tab) == ["help → live-chat"])
  tab.click(css(".changes .reverse"))
  expect projection(tab) == "Projected 19.59 MB · 457 KB less than the latest build"
}
