// What spans the screens: the README's example, Undo, the tabs and the keys. The other figures that
// these tests expect were added up by hand from the listings in example/.
import random
import test_tabs { BrowserTab, css, open_blank_tab, open_tab }
import ./page_helpers {
  charges, compare_latest, ignore_under, open_saved, open_with, open_with_long_tables, projected,
  rows, set_limit, split, verdict,
}

with test_tabs

test "the example in README.md runs as it's shown" {
  tab = open_with(
    "app 100 @Core -> pay\npay 200 @Pay",
    """
      app 100 @Core -> pay, chat
      pay 250 @Pay -> video
      chat 300 @Support -> video
      video 400 -> codec
      codec 500 -> video
      """,
  )
  set_limit(tab, "400")
  expect verdict(tab) == "1.2 KB over the limit"
  expect rows(tab) == ["app → chat", "pay", "pay → video"]
  expect charges(tab) == ["+300 B", "+50 B", "0 B"]
  expect tab.texts(css(".shared tbody :is(strong, .charge)")) == ["video and codec", "+900 B"]

  tab.click("Suggest a way to fit")
  expect tab.is_visible("Reversed app → chat and pay → video.")
  expect projected(tab) == "350 B"
  tab.click("See the trimming lists")
  expect tab.texts(css(".cards h2")) == ["Core", "Pay", "Jointly"]
  expect tab.texts(css(".cards .amount")) == ["Saves 300 B", "Saves nothing", "Saves 900 B"]
  tab.click("Download")
  expect tab.downloads()[0].text() == """
    # Trimming lists

    The latest build is 1,550 B. With all of this done it's 350 B. Fits, with 50 B to spare.

    ## Core

    - [ ] Remove the reference from app to chat (−300 B). Drops chat. Together with pay → video, it drops video and codec.

    ## Pay

    - [ ] Remove the reference from pay to video (0 B). Together with app → chat, it drops video and codec.

    ## Jointly

    - Core and Pay (−900 B). Drops video and codec.

    """
}

test "saved listings that can't be read give way to the example" {
  tab = open_saved("app -> lost", "app 1")
  expect verdict(tab) == "4.05 MB over the limit"
}

test "decisions can be undone and redone, and outlast a reload" {
  tab = open_tab("/")
  expect tab.is_disabled("Undo")
  tab.click("Reverse translations")
  tab.click("Reverse help → live-chat")
  tab.click("Undo")
  expect verdict(tab) == "3.67 MB over the limit"
  tab.click("Redo")
  tab.reload()
  expect verdict(tab) == "3.21 MB over the limit"
}

// Each way of changing what the page has saved.
type Step = reverse | accept_rest | clear | limit(Int) | ignore(Int) | split | compare(Bool)

fn take_step(tab: BrowserTab, step: Step) {
  match step {
    :reverse => if tab.count(css(".changes .reverse")) > 0 { tab.click("Reverse this change") }
    :accept_rest => if not tab.is_disabled("Accept the rest") { tab.click("Accept the rest") }
    :clear => if not tab.is_disabled("Clear decisions") { tab.click("Clear decisions") }
    :limit(bytes) => set_limit(tab, "{bytes}")
    :ignore(bytes) => ignore_under(tab, "{bytes}")
    :split => {
      tab.click("Renames")
      if tab.is_visible("map-2 is not a rename") {
        split(tab, "map-2")
      } else {
        tab.click("Changes")
      }
    }
    :compare(has_map) =>
      compare_latest(tab, if has_map { "app 2 -> map-2\nmap-2 120" } else { "app 3" })
  }
}

fn saved_work(tab: BrowserTab) -> (Text?, Text?) {
  (tab.stored(:local, "listings"), tab.stored(:local, "choices"))
}

// A session takes seconds, so this draws a few long ones, which each have every step three times.
test "Undo and Redo lead back through all that was ever saved" {
  set_time_limit(3m)
  var steps = [7, 80, 200].flat_map(bytes => [
    Step.reverse,
    :accept_rest,
    :clear,
    :limit(bytes),
    :ignore(bytes),
    :split,
    :compare(true),
    :compare(false),
  ])
  var shuffler = random.new(each(1, 2, 3, 4))
  shuffler.shuffle(edit steps)

  tab = open_with("app 1 -> map-1\nmap-1 100", "app 1 -> map-2, chat\nmap-2 110\nchat 7000")
  var versions: List<(Text?, Text?)> = [saved_work(tab)]
  for step in steps {
    take_step(tab, step)
    if saved_work(tab) != versions.last() { versions.push(saved_work(tab)) }
  }

  for version in reverse versions[..versions.size - 1] {
    tab.click("Undo")
    expect saved_work(tab) == version
  }

  for version in versions[1..] {
    tab.click("Redo")
    expect saved_work(tab) == version
  }
}

test "two tabs add to each other's decisions, and can't undo them" {
  (first, second) = (open_tab("/"), open_tab("/"))
  first.click("Reverse translations")
  second.click("Reverse help → live-chat")
  expect verdict(first) == "3.21 MB over the limit"
  expect first.is_disabled("Undo")
}

test "the tabs count what's on them" {
  tab = open_tab("/")
  tab.click("Reverse translations")
  tab.click("Reverse ui-kit")
  expect tab.texts(css(".count")) == ["3", "10", "1"]
}

test "every screen fits a phone" {
  tab = open_blank_tab()
  tab.resize(360, 740)
  tab.visit("/")
  tab.click("Suggest a way to fit")
  for screen in Screen.all {
    tab.click(screen.label)
    expect not tab.overflows_horizontally(css("html"))
  }
}

test "no run of clicks and typing breaks the page" {
  set_time_limit(3m)
  open_tab("/").run_random_steps(150)
}

test "the usual keys undo and redo, except in a field" {
  tab = open_tab("/")
  tab.click("Reverse translations")
  tab.press("ctrl+z")
  expect verdict(tab) == "4.05 MB over the limit"
  tab.press("ctrl+shift+z")
  tab.press_in("Search the changes", "ctrl+z")
  expect verdict(tab) == "3.67 MB over the limit"
}

test "the arrow keys move along the tabs" {
  tab = open_tab("/")
  tab.press_in(css("[role=tab][aria-selected=true]"), "left")
  tab.press("left")
  expect tab.is_visible("Paste both builds")
}

test "a long table keeps all of its controls once it's shown on one page" {
  (screen, panel) = each(("Renames", ".renames"), ("Changes", ".changes"), ("Changes", ".shared"))
  tab = open_with_long_tables()
  tab.click(screen)
  controls = css("{panel} input, {panel} select")
  count = tab.count(controls)
  tab.type(css("{panel} select"), "100")
  expect tab.count(css("{panel} tbody strong")) > 25 and tab.count(controls) == count
}
