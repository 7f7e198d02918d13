// Steps that several of the page's tests take.
import json
import test_tabs { BrowserTab, open_tab }
import ./pasted { Pasted }

pub fn open_with(previous: Str, latest: Str) -> BrowserTab {
  tab = open_tab("/")
  tab.click("Builds")
  tab.type("Previous build", previous)
  tab.type("Latest build", latest)
  tab.click("Compare")
  tab
}

// Typing a long text takes many seconds.
pub fn paste_over(tab: BrowserTab, field: Str, text: Str) {
  tab.type(field, "")
  tab.paste(field, text)
}

pub fn open_with_pasted(previous: Str, latest: Str) -> BrowserTab {
  tab = open_tab("/")
  compare_both(tab, previous, latest)
  tab
}

pub fn compare_both(tab: BrowserTab, previous: Str, latest: Str) {
  tab.click("Builds")
  paste_over(tab, "Previous build", previous)
  paste_over(tab, "Latest build", latest)
  tab.click("Compare")
}

pub fn compare_latest(tab: BrowserTab, latest: Str) {
  tab.click("Builds")
  tab.type("Latest build", latest)
  tab.click("Compare")
}

pub fn split(tab: BrowserTab, latest: Str) {
  tab.click("Renames")
  tab.click("{latest} is not a rename")
  tab.click("Changes")
}

pub fn pair_by_hand(tab: BrowserTab, previous: Str, latest: Str) {
  tab.click("Renames")
  tab.type("Component that has gone", "{previous} ")
  tab.type("Its new name", "{latest} ")
  tab.press("enter")
  tab.click("Changes")
}

pub fn set_limit(tab: BrowserTab, bytes: Int) {
  tab.type("Limit", "{bytes}")
  tab.press("enter")
}

pub fn ignore_under(tab: BrowserTab, size: Str) {
  tab.type("Ignore changes under", size)
  tab.press("enter")
}

// Pay has grown by 40 B and feed has shrunk by 40 B. Help has grown by 100 B, and ads adds 700 B.
pub fn open_with_nudges() -> BrowserTab {
  open_with_pasted(
    "app 1000 @Core -> pay, feed, help\npay 500 @Pay\nfeed 500 @Feed\nhelp 500 @Help",
    nudged(pay: 540, feed: 460),
  )
}

pub fn nudged(pay: Int, feed: Int) -> Text {
  "app 1000 @Core -> pay, feed, help, ads\npay {pay} @Pay\nfeed {feed} @Feed\nhelp 600 @Help\nads 700 @Feed"
}

// A page holds 25 rows. These builds have 26 renames, 26 lines of shared baggage and 52 changes.
// They're stored, since typing them takes many seconds.
pub fn open_with_long_tables() -> BrowserTab {
  screens = List.filled_by(26, n => "screen{n}x-1 100")
  grown = List.filled_by(26, n => "screen{n}x-2 100 -> lib{n}\napp -> lib{n}\nlib{n} 9 KB")
  builds = Pasted { previous: "app 1\n" + screens.join("\n"), latest: "app 1\n" + grown.join("\n") }

  tab = open_tab("/")
  tab.store(:local, "listings", json.encode(builds))
  tab
}
