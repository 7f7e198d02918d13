// What the page does with the size in "Ignore changes under".
import test_tabs { BrowserTab, css, open_tab }
import ../page_helpers {
  charges, compare_latest, decided, ignore_under, is_accepted, nudged, open_with, open_with_nudges,
  projected, rows, set_limit,
}

with test_tabs

const all_four: List<Text> = ["app → ads", "help", "pay", "feed"]

fn accepted(tab: BrowserTab) -> Int { tab.count(css(".changes .accept[aria-pressed=true]")) }

test "a change that's under the size has no row, and isn't counted on the tab" {
  tab = open_with_nudges()
  expect tab.value("Ignore changes under") == "" and rows(tab) == all_four
  for (size, count) in [("40", 4), ("41", 2), ("100", 2), ("101", 1), ("", 4)] {
    ignore_under(tab, size)
    expect rows(tab) == all_four[..count] and tab.texts(css(".count")) == ["{count}"]
    expect tab.count(css(".ignored")) == if count == 4 { 0 } else { 1 }
    expect projected(tab) == "3.3 KB"
    expect tab.is_visible("The five steps add up to +800 B.")
  }
}

const lower_size = "Small changes were ignored, so a lower size may help."

test "a suggestion passes over small growth, and says so if it then finds no way" {
  tab = open_with_nudges()
  ignore_under(tab, "100")
  set_limit(tab, "2500")
  tab.click("Suggest a way to fit")
  expect tab.is_visible("Reversed app → ads and help.")

  tab.click("Clear decisions")
  set_limit(tab, "2460")
  tab.click("Suggest a way to fit")
  expect tab.is_visible("No way to fit was found. Try a smaller cut by hand. {lower_size}")

  ignore_under(tab, "")
  tab.click("Suggest a way to fit")
  expect tab.is_visible("Reversed app → ads, help and pay.")
  tab.click("Trimming lists")
  expect tab.has_text(css(".totals"), "from 3,300 B to 2,460 B.")
}

test "a lower size isn't advised for a small saving, but is for an acceptance that it hides" {
  tab = open_with_nudges()
  (decision, advice) = each(
    ("Reverse", "Try a smaller cut by hand."),
    ("Accept", "Take back an acceptance, or try a smaller cut by hand. {lower_size}"),
  )
  tab.click("{decision} pay")
  ignore_under(tab, "100")
  set_limit(tab, "2459")
  tab.click("Suggest a way to fit")
  expect tab.is_visible("No way to fit was found. {advice}")
}

test "a reversed change keeps its row and its place on its team's list" {
  tab = open_with_nudges()
  tab.click("Reverse pay")
  tab.click("Reverse feed")
  tab.click("Trimming lists")
  lists = tab.texts(css(".team"))
  expect tab.texts(css(".team h2")) == ["Pay", "Feed"]
  tab.click("Changes")
  ignore_under(tab, "100")
  expect rows(tab) == all_four
  tab.click("Trimming lists")
  expect tab.texts(css(".team")) == lists
  tab.click("Changes")
  tab.click("Clear decisions")
  expect rows(tab) == ["app → ads", "help"]
}

test "accepting the rest passes over small changes, which are undecided once they've grown" {
  tab = open_with_nudges()
  ignore_under(tab, "100")
  tab.click("Accept the rest")
  expect accepted(tab) == 2 and tab.is_disabled("Accept the rest")
  ignore_under(tab, "")
  expect rows(tab) == all_four and accepted(tab) == 2 and not tab.is_disabled("Accept the rest")

  ignore_under(tab, "100")
  compare_latest(tab, nudged(pay: 700, feed: 300))
  expect tab.value("Ignore changes under") == "100 B"
  expect rows(tab) == ["app → ads", "pay", "help", "feed"]
  expect decided(tab) == 2
  expect ["app → ads", "help"].all(it => is_accepted(tab, it))
}

test "the trimming lists don't count a small change as undecided" {
  tab = open_with_nudges()
  tab.click("Reverse help")
  ignore_under(tab, "100")
  tab.click("Trimming lists")
  expect tab.texts(css(".totals"))
    == ["Together they take the app from 3,300 B to 3,200 B. 1 change is still undecided."]
}

test "a change that's charged nothing keeps its row for the baggage that it shares" {
  tab = open_with(
    "app 100 -> pay, feed\npay 100\nfeed 100",
    "app 100 -> pay, feed\npay 100 -> video\nfeed 100 -> video\nvideo 900",
  )
  ignore_under(tab, "900")
  expect rows(tab) == ["pay → video", "feed → video"]
  expect tab.texts(css(".shared tbody strong")) == ["video"]

  ignore_under(tab, "901")
  expect tab.count(css("tbody strong")) == 0 and tab.count(css(".inspector")) == 0
  expect tab.is_visible("Every change is small enough to ignore.")
  expect tab.is_visible("All that's shared is small enough to ignore.")
  expect tab.texts(css(".ignored")) == [
    "Ignored: 2 changes under 901 B, for 0 B in all.",
    "Ignored: 1 line under 901 B, for +900 B in all.",
  ]
}

test "a size of 1 B hides none of the example's changes" {
  tab = open_tab("/")
  all = rows(tab)
  ignore_under(tab, "1")
  expect rows(tab) == all and all.size == 10 and tab.count(css(".ignored")) == 0
}

test "a reference keeps its row for what it alone keeps, whatever has been reversed" {
  tab = open_with("app 100 -> pay\npay 500", "app 100 -> shell\nshell 10 -> pay\npay 500")
  ignore_under(tab, "500")
  expect rows(tab) == ["app → shell", "app → pay"] and tab.count(css(".ignored")) == 0
  expect charges(tab) == ["+10 B", "0 B"]

  ignore_under(tab, "511")
  expect rows(tab) == []
  expect tab.texts(css(".ignored")) == ["Ignored: 2 changes under 511 B, for +10 B in all."]

  ignore_under(tab, "510")
  expect rows(tab) == ["app → shell"] and charges(tab) == ["+10 B"]
  expect tab.texts(css(".ignored")) == ["Ignored: 1 change under 510 B, for 0 B in all."]

  ignore_under(tab, "500")
  tab.click("Reverse app → pay")
  expect rows(tab) == ["app → shell", "app → pay"]
}

test "each table sums up the rows that it leaves out" {
  tab = open_with(
    "app 1 -> pay, zip\npay 50 -> zip\nzip 30",
    "app 8 -> pay, maps, chat\npay 20\nmaps 500 -> util\nchat 9 -> util\nutil 80",
  )
  ignore_under(tab, "90")
  expect rows(tab) == ["app → maps"] and charges(tab) == ["+500 B"]
  expect tab.texts(css(".ignored")) == [
    "Ignored: 5 changes under 90 B, for −14 B in all.",
    "Ignored: 2 lines under 90 B, for +50 B in all.",
  ]
  expect tab.is_visible("The five steps add up to +536 B.")
}

test "the size is read, refused, undone and saved as the limit is" {
  tab = open_with_nudges()
  ignore_under(tab, "41")
  ignore_under(tab, "0.1 KB")
  for text in ["lots", "-5"] {
    ignore_under(tab, text)
    expect tab.is_visible("Write a size, such as 100 B, or leave it empty.")
    expect tab.value("Ignore changes under") == "100 B"
  }

  tab.click("Undo")
  expect tab.value("Ignore changes under") == "41 B"
  tab.click("Undo")
  expect tab.value("Ignore changes under") == "" and rows(tab) == all_four
  tab.click("Redo")
  tab.click("Redo")
  tab.reload()
  expect tab.value("Ignore changes under") == "100 B" and rows(tab) == ["app → ads", "help"]
}

test "an acceptance of a small change is kept, and lapses while it's out of sight" {
  tab = open_with_nudges()
  tab.click("Accept pay")
  ignore_under(tab, "100")
  expect rows(tab) == ["app → ads", "help"]
  compare_latest(tab, nudged(pay: 544, feed: 460))
  ignore_under(tab, "")
  expect accepted(tab) == 1

  ignore_under(tab, "100")
  compare_latest(tab, nudged(pay: 545, feed: 460))
  expect tab.is_visible("1 acceptance has lapsed: pay grew from 40 B to 45 B.")
  ignore_under(tab, "")
  expect rows(tab) == all_four and accepted(tab) == 0
}

test "one tab's size and another's decisions add to each other" {
  (first, second) = (open_with_nudges(), open_tab("/"))
  ignore_under(first, "41")
  second.click("Reverse help")
  ignore_under(first, "101")
  expect second.value("Ignore changes under") == "101 B"
  expect rows(first) == ["app → ads", "help"] and rows(second) == rows(first)
}

test "the size leaves the renames, the gauge and the trimming lists as they were" {
  tab = open_tab("/")
  tab.click("Suggest a way to fit")
  tab.click("Reverse okhttp-4.12")
  tab.click("Accept ui-kit")
  before = other_screens(tab)
  ignore_under(tab, each("656 KB", "1000 GB"))
  expect not rows(tab).has("payments → pdf-writer") and other_screens(tab) == before
}

fn other_screens(tab: BrowserTab) -> List<Text> {
  tab.click("Renames")
  renames = tab.texts(css("main"))
  tab.click("Trimming lists")
  lists = tab.texts(css(".cards, .verdict"))
  tab.click("Changes")
  renames + lists
}

test "the rows that are left are in view, even if the table was on a later page" {
  libraries = List.filled_by(30, n => "app -> lib{n}\nlib{n} {n + 1}").join("\n")
  tab = open_with("app 1", "app 1\n{libraries}")
  tab.click("Next page")
  expect rows(tab).size == 5
  ignore_under(tab, "29")
  expect rows(tab) == ["app → lib29", "app → lib28"]
}

test "references that only keep a library together are small, unlike the one that let it go" {
  tab = open_with(
    "app 100 -> a, b, c\na 10 -> lib\nb 10\nc 10\nlib 9000",
    "app 100 -> a, b, c\na 10\nb 10 -> lib\nc 10 -> lib\nlib 9000",
  )
  for (size, shown) in [("1", "1 B"), ("9,000", "9.0 KB")] {
    ignore_under(tab, size)
    expect rows(tab) == ["a → lib"]
    expect tab.texts(css(".ignored")) == ["Ignored: 2 changes under {shown}, for 0 B in all."]
  }

  ignore_under(tab, "9,001")
  expect rows(tab) == []
  expect tab.texts(css(".ignored")) == ["Ignored: 3 changes under 9,001 B, for 0 B in all."]
}

test "the only way into a circle keeps its row for the whole circle, in either build" {
  circle = "x 400 -> y\ny 500 -> x"
  tab = open_with(
    "app 100 -> a, b\na 10 -> x\nb 10\n{circle}",
    "app 100 -> a, b\na 10\nb 10 -> y\n{circle}",
  )
  ignore_under(tab, "900")
  expect rows(tab) == ["b → y", "a → x"] and charges(tab) == ["0 B", "0 B"]
  expect tab.texts(css(".changes .saving"))[0] == "Saves 900 B"
  ignore_under(tab, "901")
  expect rows(tab) == []
}
