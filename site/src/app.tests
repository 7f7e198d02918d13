// The figures that these tests expect were added up by hand from the listings in example/.
import random
import test_tabs { BrowserTab, becomes_true, css, open_blank_tab, open_tab }
import ./page_helpers {
  charges, compare_latest, decided, ignore_under, open_saved, open_with, open_with_long_tables,
  projected, projection, rows, set_limit, split, teams, verdict,
}

with test_tabs

test "the page opens on the example, which is over its limit" {
  tab = open_tab("/")
  expect verdict(tab) == "4.05 MB over the limit"
  expect tab.texts(css(".marker")) == ["Limit 16.00 MB", "Previous 14.09 MB"]
}

test "the waterfall leads from one build's size to the other's" {
  tab = open_tab("/")
  expect tab.texts(css(".balance .figure")) == [
    "14,090,748 B", "+3,675,324 B", "+2,643,280 B", "+395,960 B", "−136,600 B", "−616,930 B",
    "20,051,782 B",
  ]
  expect tab.is_visible("The five steps add up to +5,961,034 B.")
}

test "the verdict follows the limit, to the byte" {
  tab = open_tab("/")
  for (limit, expected) in [
    ("20,051,781", "1 B over the limit"),
    ("20051782 B", "Exactly at the limit"),
    ("21 mb", "Fits, with 948 KB to spare"),
  ] {
    set_limit(tab, limit)
    expect verdict(tab) == expected
  }

  tab.reload()
  expect tab.value("Limit") == "21 MB"
}

test "a limit that isn't a size is refused" {
  tab = open_tab("/")
  set_limit(tab, "plenty")
  expect tab.is_visible("Write the limit as a size, such as 16 MB.")
    and tab.value("Limit") == "16 MB"
  expect verdict(tab) == "4.05 MB over the limit"
}

test "saved listings that can't be read give way to the example" {
  tab = open_saved("app -> lost", "app 1")
  expect verdict(tab) == "4.05 MB over the limit"
}

test "each change is listed with its charge, and with what reversing it would do" {
  tab = open_tab("/")
  expect rows(tab) == [
    "home → rewards", "sign-up → selfie-check", "payments → card-scan", "help → live-chat",
    "translations", "okhttp-4.12", "help → pdf-writer", "payments → pdf-writer", "ui-kit",
    "home → promo-banners",
  ]
  expect teams(tab) == [
    "Growth", "Identity", "Payments", "Support", "Platform", "Platform", "Support", "Payments",
    "Platform", "Growth",
  ]
  expect tab.texts(css(".changes .charge small")) == [
    "+1,466,950 B", "+1,028,312 B", "+722,972 B", "+457,090 B", "+382,320 B", "+13,640 B",
    "−136,600 B", "−616,930 B",
  ]
  expect tab.texts(css(".changes .saving")) == [
    "Saves 1.47 MB", "Saves 1.03 MB", "Saves 723 KB", "Saves 457 KB", "Saves 382 KB", "Saves 14 KB",
    "Saves 655 KB", "Saves nothing", "Adds 137 KB", "Adds 617 KB",
  ]
}

test "a shared circle is only saved by reversing its last holder" {
  tab = open_tab("/")
  tab.click("Reverse sign-up → selfie-check")
  expect projection(tab) == "Projected 19.02 MB · 1.03 MB less than the latest build"
  expect tab.texts(css(".changes .saving"))[1..3] == ["Saves 1.03 MB", "Saves 2.43 MB"]

  tab.click("Reverse payments → card-scan")
  expect projection(tab) == "Projected 16.59 MB · 3.46 MB less than the latest build"
  expect tab.texts(css(".changes .saving small"))
    == ["saves 1.71 MB jointly", "saves 1.71 MB jointly"]

  tab.click("Reverse home → rewards")
  expect verdict(tab) == "Fits, with 876 KB to spare"
}

test "accepting saves nothing, and a second press takes a decision back" {
  tab = open_tab("/")
  tab.click("Reverse home → promo-banners")
  expect projection(tab) == "Projected 20.67 MB · 617 KB more than the latest build"
  tab.click("Accept home → promo-banners")
  expect projection(tab) == "Projected 20.05 MB · the same as the latest build"
  expect decided(tab) == 1
  tab.click("Accept home → promo-banners")
  expect decided(tab) == 0
}

test "decisions can be undone and redone, and outlast a reload" {
  tab = open_tab("/")
  expect tab.is_disabled("Undo")
  tab.click("Reverse translations")
  tab.click("Reverse help → live-chat")
  tab.click("Undo")
  expect verdict(tab) == "3.67 MB over the limit"
  tab.click("Redo")
  tab.reload()
  expect verdict(tab) == "3.21 MB over the limit"
}

// Each way of changing what the page has saved.
type Step = reverse | accept_rest | clear | limit(Int) | ignore(Int) | split | compare(Bool)

fn take_step(tab: BrowserTab, step: Step) {
  match step {
    :reverse => if tab.count(css(".changes .reverse")) > 0 { tab.click("Reverse this change") }
    :accept_rest => if not tab.is_disabled("Accept the rest") { tab.click("Accept the rest") }
    :clear => if not tab.is_disabled("Clear decisions") { tab.click("Clear decisions") }
    :limit(bytes) => set_limit(tab, "{bytes}")
    :ignore(bytes) => ignore_under(tab, "{bytes}")
    :split => {
      tab.click("Renames")
      if tab.is_visible("map-2 is not a rename") {
        split(tab, "map-2")
      } else {
        tab.click("Changes")
      }
    }
    :compare(has_map) =>
      compare_latest(tab, if has_map { "app 2 -> map-2\nmap-2 120" } else { "app 3" })
  }
}

fn saved_work(tab: BrowserTab) -> (Text?, Text?) {
  (tab.stored(:local, "listings"), tab.stored(:local, "choices"))
}

// A session takes seconds, so this draws a few long ones, which each have every step three times.
test "Undo and Redo lead back through all that was ever saved" {
  set_time_limit(3m)
  var steps = [7, 80, 200].flat_map(bytes => [
    Step.reverse,
    :accept_rest,
    :clear,
    :limit(bytes),
    :ignore(bytes),
    :split,
    :compare(true),
    :compare(false),
  ])
  var shuffler = random.new(each(1, 2, 3, 4))
  shuffler.shuffle(edit steps)

  tab = open_with("app 1 -> map-1\nmap-1 100", "app 1 -> map-2, chat\nmap-2 110\nchat 7000")
  var versions: List<(Text?, Text?)> = [saved_work(tab)]
  for step in steps {
    take_step(tab, step)
    if saved_work(tab) != versions.last() { versions.push(saved_work(tab)) }
  }

  for version in reverse versions[..versions.size - 1] {
    tab.click("Undo")
    expect saved_work(tab) == version
  }

  for version in versions[1..] {
    tab.click("Redo")
    expect saved_work(tab) == version
  }
}

test "two tabs add to each other's decisions, and can't undo them" {
  (first, second) = (open_tab("/"), open_tab("/"))
  first.click("Reverse translations")
  second.click("Reverse help → live-chat")
  expect verdict(first) == "3.21 MB over the limit"
  expect first.is_disabled("Undo")
}

test "a suggestion makes the app fit, in one step to undo" {
  tab = open_tab("/")
  tab.click("Suggest a way to fit")
  expect tab.is_visible("Reversed payments → card-scan, sign-up → selfie-check and home → rewards.")
  expect verdict(tab) == "Fits, with 876 KB to spare"
  tab.click("See the trimming lists")
  expect tab.texts(css(".cards h2")) == ["Growth", "Identity", "Payments", "Jointly"]
  tab.click("Undo")
  expect verdict(tab) == "4.05 MB over the limit"
}

test "accepting the rest leaves the reversals, and leaves nothing to suggest" {
  tab = open_tab("/")
  tab.click("Reverse translations")
  tab.click("Accept the rest")
  expect tab.count(css(".changes .accept[aria-pressed=true]")) == 9
  tab.click("Suggest a way to fit")
  expect tab.has_text(css(".toast"), "No way to fit was found.")
  expect verdict(tab) == "3.67 MB over the limit"
  tab.click("Clear decisions")
  expect decided(tab) == 0
}

test "a suggestion that finds nothing mentions acceptances only if there are some" {
  tab = open_with("app 100", "app 100 -> maps, chat\nmaps 500\nchat 70")
  set_limit(tab, "99")
  (decision, advice) = each(
    ("", "Try a smaller cut by hand."),
    ("Reverse", "Try a smaller cut by hand."),
    ("Accept", "Take back an acceptance, or try a smaller cut by hand."),
  )
  if decision != "" { tab.click("{decision} app → chat") }
  tab.click("Suggest a way to fit")
  expect tab.is_visible("No way to fit was found. {advice}")
}

test "clearing the decisions leaves the limit and the corrections" {
  tab = open_tab("/")
  set_limit(tab, "18 MB")
  split(tab, "qr-scanner")
  tab.click("Reverse translations")
  tab.click("Clear decisions")
  expect verdict(tab) == "2.05 MB over the limit"
  expect tab.is_visible("Reverse payments → qr-scanner")
}

test "an accepted change isn't counted as undecided" {
  tab = open_with("app 1", "app 1 -> maps, chat, ads\nmaps 500\nchat 70\nads 9")
  tab.click("Reverse app → maps")
  tab.click("Accept app → chat")
  tab.click("Trimming lists")
  expect tab.has_text(css(".totals"), "1 change is still undecided.")
}

test "an app that's been trimmed to exactly its limit fits" {
  tab = open_with("app 100", "app 100 -> maps\nmaps 1")
  set_limit(tab, "100")
  expect tab.count(css(".gauge.fits")) == 0 and tab.is_visible("Suggest a way to fit")
  tab.click("Reverse app → maps")
  expect tab.count(css(".gauge.fits")) == 1 and tab.is_visible("See the trimming lists")
}

test "the tabs count what's on them" {
  tab = open_tab("/")
  tab.click("Reverse translations")
  tab.click("Reverse ui-kit")
  expect tab.texts(css(".count")) == ["3", "10", "1"]
}

test "every screen fits a phone" {
  tab = open_blank_tab()
  tab.resize(360, 740)
  tab.visit("/")
  tab.click("Suggest a way to fit")
  for screen in Screen.all {
    tab.click(screen.label)
    expect not tab.overflows_horizontally(css("html"))
  }
}

test "no run of clicks and typing breaks the page" {
  set_time_limit(3m)
  open_tab("/").run_random_steps(150)
}

test "the usual keys undo and redo, except in a field" {
  tab = open_tab("/")
  tab.click("Reverse translations")
  tab.press("ctrl+z")
  expect verdict(tab) == "4.05 MB over the limit"
  tab.press("ctrl+shift+z")
  tab.press_in("Search the changes", "ctrl+z")
  expect verdict(tab) == "3.67 MB over the limit"
}

test "the arrow keys move along the tabs" {
  tab = open_tab("/")
  tab.press_in(css("[role=tab][aria-selected=true]"), "left")
  tab.press("left")
  expect tab.is_visible("Paste both builds")
}

test "the changes fit beside the inspector on a small laptop" {
  tab = open_tab("/")
  tab.resize(1120, 800)
  (panel, button) = (tab.bounding_box(css(".changes")), tab.bounding_box("Reverse home → rewards"))
  expect button.x + button.width < panel.x + panel.width - 16.0
}

test "the gauge and the waterfall are drawn to scale" {
  tab = open_with("app 600 -> ads\nads 200", "app 600 -> maps, chat\nmaps 300\nchat 100")
  set_limit(tab, "850")
  tab.set_reduced_motion(true)
  tab.click("Reverse app → chat")

  track = tab.bounding_box(css(".track")).width
  percents = [".trimmed", ".over", ".within"].map(
    fill => (100.0 * tab.bounding_box(css(".track {fill}")).width / track).round()
  )
  expect percents == [100.0, 90.0, 85.0]

  (limit, within) = (tab.bounding_box(css(".marker.limit")), tab.bounding_box(css(".within")))
  expect (limit.x - (within.x + within.width)).abs() < 1.0

  // The app rises by 400 bytes and then falls by 200, so the fall is the top half of the rise.
  rise = tab.bounding_box(css(".balance [data-tone=added] span"))
  fall = tab.bounding_box(css(".balance [data-tone=removed] span"))
  expect (fall.y - rise.y).abs() < 1.0 and (2.0 * fall.height - rise.height).abs() < 1.0
}

test "a change that's been searched for is the one that's reversed" {
  tab = open_tab("/")
  tab.type("Search the changes", "chat")
  expect becomes_true(1s, () => rows(tab) == ["help → live-chat"])
  tab.click(css(".changes .reverse"))
  expect projection(tab) == "Projected 19.59 MB · 457 KB less than the latest build"
}

test "a long table keeps all of its controls once it's shown on one page" {
  (screen, panel) = each(("Renames", ".renames"), ("Changes", ".changes"), ("Changes", ".shared"))
  tab = open_with_long_tables()
  tab.click(screen)
  controls = css("{panel} input, {panel} select")
  count = tab.count(controls)
  tab.type(css("{panel} select"), "100")
  expect tab.count(css("{panel} tbody strong")) > 25 and tab.count(controls) == count
}

test "the example in README.md runs as it's shown" {
  tab = open_with(
    "app 100 @Core -> pay\npay 200 @Pay",
    """
      app 100 @Core -> pay, chat
      pay 250 @Pay -> video
      chat 300 @Support -> video
      video 400 -> codec
      codec 500 -> video
      """,
  )
  set_limit(tab, "400")
  expect verdict(tab) == "1.2 KB over the limit"
  expect rows(tab) == ["app → chat", "pay", "pay → video"]
  expect charges(tab) == ["+300 B", "+50 B", "0 B"]
  expect tab.texts(css(".shared tbody :is(strong, .charge)")) == ["video and codec", "+900 B"]

  tab.click("Suggest a way to fit")
  expect tab.is_visible("Reversed app → chat and pay → video.")
  expect projected(tab) == "350 B"
  tab.click("See the trimming lists")
  expect tab.texts(css(".cards h2")) == ["Core", "Pay", "Jointly"]
  expect tab.texts(css(".cards .amount")) == ["Saves 300 B", "Saves nothing", "Saves 900 B"]
  tab.click("Download")
  expect tab.downloads()[0].text() == """
    # Trimming lists

    The latest build is 1,550 B. With all of this done it's 350 B. Fits, with 50 B to spare.

    ## Core

    - [ ] Remove the reference from app to chat (−300 B). Drops chat. Together with pay → video, it drops video and codec.

    ## Pay

    - [ ] Remove the reference from pay to video (0 B). Together with app → chat, it drops video and codec.

    ## Jointly

    - Core and Pay (−900 B). Drops video and codec.

    """
}
