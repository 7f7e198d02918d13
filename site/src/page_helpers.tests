// The steps that the page's tests take, and what they read back.
import json
import test_tabs { BrowserTab, css, open_tab }

pub fn open_with(previous: Str, latest: Str) -> BrowserTab {
  tab = open_tab("/")
  compare_both(tab, previous, latest)
  tab
}

// Typing a long text takes many seconds.
pub fn paste_over(tab: BrowserTab, field: Str, text: Str) {
  tab.type(field, "")
  tab.paste(field, text)
}

pub fn compare_both(tab: BrowserTab, previous: Str, latest: Str) {
  tab.click("Builds")
  paste_over(tab, "Previous build", previous)
  paste_over(tab, "Latest build", latest)
  tab.click("Compare")
}

// This one is typed, so that both ways of filling a field are tried.
pub fn compare_latest(tab: BrowserTab, latest: Str) {
  tab.click("Builds")
  tab.type("Latest build", latest)
  tab.click("Compare")
}

pub fn split(tab: BrowserTab, latest: Str) {
  tab.click("Renames")
  tab.click("{latest} is not a rename")
  tab.click("Changes")
}

pub fn pair_by_hand(tab: BrowserTab, previous: Str, latest: Str) {
  tab.click("Renames")
  tab.type("Component that has gone", "{previous} ")
  tab.type("Its new name", "{latest} ")
  tab.press("enter")
  tab.click("Changes")
}

pub fn set_limit(tab: BrowserTab, size: Str) {
  tab.type("Limit", size)
  tab.press("enter")
}

pub fn ignore_under(tab: BrowserTab, size: Str) {
  tab.type("Ignore changes under", size)
  tab.press("enter")
}

// The builds are stored as the first version of the page saved them, with no rules.
pub fn store_builds(tab: BrowserTab, previous: Str, latest: Str) {
  tab.store(:local, "listings", json.fill(`{"previous":?,"latest":?}`, previous, latest))
}

pub fn reload_with_choices(tab: BrowserTab, choices: Str) {
  tab.store(:local, "choices", choices)
  tab.reload()
}

pub fn open_saved(previous: Str, latest: Str, choices: Str? = none) -> BrowserTab {
  tab = open_tab("/")
  store_builds(tab, previous, latest)
  if choices is some(text) { reload_with_choices(tab, text) } else { tab.reload() }
  tab
}

// Three columns of the table of changes.
pub fn rows(tab: BrowserTab) -> List<Text> { tab.texts(css(".changes tbody strong")) }

pub fn teams(tab: BrowserTab) -> List<Text> { tab.texts(css(".changes td:nth-child(2)")) }

pub fn charges(tab: BrowserTab) -> List<Text> { tab.texts(css(".changes .charge")) }

pub fn is_accepted(tab: BrowserTab, title: Str) -> Bool {
  tab.attribute("Accept {title}", "aria-pressed") == "true"
}

pub fn is_reversed(tab: BrowserTab, title: Str) -> Bool {
  tab.attribute("Reverse {title}", "aria-pressed") == "true"
}

pub fn decided(tab: BrowserTab) -> Int { tab.count(css(".changes [aria-pressed=true]")) }

pub fn verdict(tab: BrowserTab) -> Text { only_text(tab, ".verdict h2") }

pub fn projected(tab: BrowserTab) -> Text { only_text(tab, ".verdict strong") }

// The projected size, and how it stands against the latest build.
pub fn projection(tab: BrowserTab) -> Text { only_text(tab, ".verdict p") }

fn only_text(tab: BrowserTab, selector: Str) -> Text {
  [text] = tab.texts(css(selector)) else panic("just one element is {selector}")
  text
}

pub fn with_ads(bytes: Int) -> Text { "app 100 -> ads\nads {bytes}" }

pub fn with_pay_at(bytes: Int) -> Text { "app 100 -> pay\npay {bytes} @Pay" }

pub const one_dropped =
  "Dropped 1 decision about other changes. Undo goes back to the earlier builds."

pub const ads_lapsed = "1 acceptance has lapsed: app → ads grew from 500 B to 551 B."

// Pay has grown by 40 B and feed has shrunk by 40 B. Help has grown by 100 B, and ads adds 700 B.
pub fn open_with_nudges() -> BrowserTab {
  open_with(
    "app 1000 @Core -> pay, feed, help\npay 500 @Pay\nfeed 500 @Feed\nhelp 500 @Help",
    nudged(pay: 540, feed: 460),
  )
}

pub fn nudged(pay: Int, feed: Int) -> Text {
  "app 1000 @Core -> pay, feed, help, ads\npay {pay} @Pay\nfeed {feed} @Feed\nhelp 600 @Help\nads 700 @Feed"
}

// A page holds 25 rows. These builds have 26 renames, 26 lines of shared baggage and 52 changes.
// They're stored, since typing them takes many seconds.
pub fn open_with_long_tables() -> BrowserTab {
  screens = List.filled_by(26, n => "screen{n}x-1 100")
  grown = List.filled_by(26, n => "screen{n}x-2 100 -> lib{n}\napp -> lib{n}\nlib{n} 9 KB")
  tab = open_tab("/")
  store_builds(tab, "app 1\n" + screens.join("\n"), "app 1\n" + grown.join("\n"))
  tab
}
