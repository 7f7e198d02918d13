// What becomes of the decisions when the builds or their renames change.
import test_tabs { BrowserTab, css, open_tab }
import ./page_helpers {
  ads_lapsed, charges, compare_both, compare_latest, decided, is_accepted, is_reversed, one_dropped,
  open_with, pair_by_hand, projected, rows, split, with_ads, with_pay_at,
}

with test_tabs

test "an acceptance lapses once its change is over a tenth heavier than when it was accepted" {
  tab = open_with("app 100", with_ads(500))
  tab.click("Accept app → ads")
  compare_latest(tab, with_ads(550))
  expect is_accepted(tab, "app → ads")

  tab.reload()
  compare_latest(tab, with_ads(551))
  expect not is_accepted(tab, "app → ads")
  expect tab.is_visible(ads_lapsed) and tab.count(css(".toast")) == 1

  tab.click("Undo")
  expect is_accepted(tab, "app → ads") and charges(tab) == ["+550 B"]
  tab.click("Redo")
  page_helpers.set_limit(tab, "600")
  tab.click("Suggest a way to fit")
  expect tab.is_visible("Reversed app → ads.")
  expect projected(tab) == "100 B"
}

test "an acceptance counts all of the baggage that its change shares" {
  latest = "app 100 -> pay, ads\npay 200 -> video\nads 50 -> video\nvideo"
  tab = open_with("app 100 -> pay\npay 200", "{latest} 950")
  tab.click("Accept the rest")
  compare_latest(tab, "{latest} 1,050")
  expect is_accepted(tab, "app → ads") and not is_accepted(tab, "pay → video")
  expect tab.is_visible("1 acceptance has lapsed: pay → video grew from 950 B to 1,050 B.")
}

test "a correction to the renames can make an acceptance lapse, in one step to undo" {
  tab = open_with("app 1 -> map-1\nmap-1 900", "app 1 -> ads\nads 100 -> map-2\nmap-2 900")
  tab.click("Accept app → ads")
  split(tab, "map-2")
  expect tab.is_visible("1 acceptance has lapsed: app → ads grew from 100 B to 1,000 B.")
  expect not is_accepted(tab, "app → ads")
  tab.click("Undo")
  expect is_accepted(tab, "app → ads") and charges(tab)[0] == "+100 B"
}

test "when many acceptances lapse, the largest are named and the rest are counted" {
  libraries = "app 1 -> a, b, c, d, e, f\n"
  tab = open_with("app 1", "{libraries}a 60\nb 50\nc 40\nd 30\ne 20\nf 10")
  tab.click("Accept the rest")
  compare_latest(tab, "{libraries}a 60\nb 100\nc 3000\nd 200\ne 5000\nf 4000")
  expect tab.is_visible(
    "5 acceptances have lapsed: app → e grew from 20 B to 5,000 B, app → f grew from 10 B to 4,000 B, app → c grew from 40 B to 3,000 B and 2 more."
  )
  expect tab.is_visible("Kept 1 earlier decision.") and tab.count(css(".toast")) == 2
}

test "an acceptance lapses in every tab, whichever of them compares the builds" {
  (first, second) = (open_with("app 100", with_ads(500)), open_tab("/"))
  first.click("Accept app → ads")
  compare_latest(second, with_ads(550))
  expect is_accepted(first, "app → ads")
  compare_latest(first, with_ads(551))
  expect first.is_visible(ads_lapsed) and not is_accepted(second, "app → ads")
}

fn with_pay(hash: Str, bytes: Int) -> Text { "app 100 -> pay.{hash}.js\npay.{hash}.js {bytes}" }

test "an acceptance follows its component to a new name, with the weight that it had" {
  tab = open_with(with_pay("9f8e7d", 500), with_pay("11aa22", 900))
  tab.click("Accept pay.11aa22.js")
  compare_latest(tab, with_pay("33bb44", 900))
  expect is_accepted(tab, "pay.33bb44.js")
  expect tab.is_visible("Kept 1 earlier decision.") and tab.count(css(".toast")) == 1

  compare_latest(tab, with_pay("55cc66", 941))
  expect not is_accepted(tab, "pay.55cc66.js")
  expect tab.is_visible("1 acceptance has lapsed: pay.55cc66.js grew from 400 B to 441 B.")
}

test "a component that the previous build lacks is matched by its name alone" {
  tab = open_with("app 100", "app 100 -> sdk-1.0\nsdk-1.0 500")
  tab.click("Reverse app → sdk-1.0")
  compare_latest(tab, "app 100 -> sdk-1.1\nsdk-1.1 500")
  expect decided(tab) == 0
  expect tab.is_visible(one_dropped)
}

fn open_with_billing() -> BrowserTab {
  open_with(
    "app 100 @Core -> billing\nbilling 500 @Pay",
    "app 100 @Core -> shell\nshell 10 @Core -> pay\npay 520 @Pay",
  )
}

test "a restored reference stays restored when its target is paired" {
  tab = open_with_billing()
  tab.click("Reverse app → shell")
  tab.click("Reverse app → billing")
  expect projected(tab) == "600 B"
  pair_by_hand(tab, "billing", "pay")
  expect tab.is_visible("Paired billing with pay.") and tab.count(css(".toast")) == 1

  if each(false, true) { tab.reload() }
  expect is_reversed(tab, "app → shell") and is_reversed(tab, "app → pay")
  expect projected(tab) == "620 B"
  tab.click("Trimming lists")
  expect tab.texts(css(".team h2")) == ["Core"]
  expect tab.has_text(css(".team"), "Needed to keep pay in the app.")
}

test "an accepted removal stays accepted when its target is paired" {
  tab = open_with_billing()
  tab.click("Accept app → billing")
  pair_by_hand(tab, "billing", "pay")
  expect is_accepted(tab, "app → pay") and decided(tab) == 1
}

test "a restored reference stays restored when its target is split" {
  tab = open_with("app 100 -> pay-1\npay-1 500", "app 100 -> shell\nshell 10 -> pay-2\npay-2 500")
  tab.click("Reverse app → shell")
  tab.click("Reverse app → pay-2")
  split(tab, "pay-2")
  expect is_reversed(tab, "app → shell") and is_reversed(tab, "app → pay-1")
  expect projected(tab) == "600 B" and tab.count(css(".toast")) == 0
}

test "a correction says how many decisions have lost their changes, and Undo brings them back" {
  tab = open_with("app 100 -> billing\nbilling 500", "app 90 -> pay\npay 900")
  tab.click("Reverse app → pay")
  tab.click("Accept the rest")
  pair_by_hand(tab, "billing", "pay")
  expect tab.is_visible("Dropped 2 decisions whose changes have gone. Undo brings them back.")
  expect is_accepted(tab, "app") and decided(tab) == 1
  tab.click("Undo")
  expect is_reversed(tab, "app → pay") and is_accepted(tab, "app → billing") and decided(tab) == 3
}

test "a decision that Compare drops is counted, even if it brings back a hidden one" {
  tab = open_with("app 100 -> billing\nbilling 500", "app 90 -> pay\npay 900")
  tab.click("Reverse app → pay")
  pair_by_hand(tab, "billing", "pay")
  tab.click("Accept app")
  compare_both(tab, "app 90", "app 90 -> pay\npay 900")
  expect is_reversed(tab, "app → pay") and tab.is_visible(one_dropped)
}

test "a reversed growth ends once it has become a saving" {
  tab = open_with(with_pay_at(500), with_pay_at(900))
  page_helpers.set_limit(tab, "550")
  tab.click("Reverse pay")
  compare_latest(tab, with_pay_at(600))
  expect is_reversed(tab, "pay") and not tab.is_visible(one_dropped)

  compare_latest(tab, with_pay_at(300))
  expect decided(tab) == 0 and tab.is_visible(one_dropped)
  expect projected(tab) == "400 B" and tab.is_visible("Fits, with 150 B to spare")
  tab.click("See the trimming lists")
  expect tab.count(css(".team")) == 0

  tab.click("Undo")
  expect tab.count(css(".team")) == 1
  tab.click("Changes")
  expect is_reversed(tab, "pay") and charges(tab) == ["+100 B"]
}

test "a reversed saving ends once it has become a growth" {
  tab = open_with(with_pay_at(500), with_pay_at(300))
  tab.click("Reverse pay")
  compare_latest(tab, with_pay_at(900))
  expect decided(tab) == 0 and tab.is_visible(one_dropped)
}

test "a decision about a size holds only while the previous size is what it was" {
  tab = open_with(with_pay_at(500), with_pay_at(900))
  button = each("Accept pay", "Reverse pay")
  tab.click(button)
  compare_latest(tab, with_pay_at(920))
  expect tab.attribute(button, "aria-pressed") == "true"

  tab.reload()
  (previous, latest) = each((900, 1340), (499, 920), (900, 5000))
  compare_both(tab, with_pay_at(previous), with_pay_at(latest))
  expect decided(tab) == 0 and tab.is_visible(one_dropped) and tab.count(css(".toast")) == 1
  tab.click("Undo")
  expect tab.attribute(button, "aria-pressed") == "true"
  expect charges(tab) == ["+420 B"]
}

test "an acceptance lapses, and isn't dropped, if just the latest size outgrows it" {
  tab = open_with(with_pay_at(500), with_pay_at(900))
  tab.click("Accept pay")
  compare_latest(tab, with_pay_at(941))
  expect tab.is_visible("1 acceptance has lapsed: pay grew from 400 B to 441 B.")
  expect decided(tab) == 0 and tab.count(css(".toast")) == 1
}

test "a reversed growth isn't handed on to the next likeliest pair" {
  tab = open_with(
    "app 100 -> pay-1, pay-2\npay-1 800 @Pay\npay-2 5000 @Pay",
    "app 100 -> pay-3\npay-3 900 @Pay",
  )
  page_helpers.set_limit(tab, "950")
  tab.click("Suggest a way to fit")
  expect is_reversed(tab, "pay-3") and projected(tab) == "900 B"

  split(tab, "pay-3")
  expect rows(tab) == ["app → pay-1", "pay-3"]
  expect decided(tab) == 0 and tab.has_text(css(".verdict"), "50 B over the limit")
  expect tab.is_visible("Dropped 1 decision whose change has gone. Undo brings it back.")
  tab.click("Undo")
  expect is_reversed(tab, "pay-3") and projected(tab) == "900 B"
}

test "a reversal doesn't apply to the earlier builds that come back when the latest weren't saved" {
  tab = open_with(with_pay_at(500), with_pay_at(300))
  earlier = tab.stored(:local, "listings")
  compare_latest(tab, with_pay_at(900))
  tab.click("Reverse pay")
  tab.store(:local, "listings", earlier, is_heard: false)
  tab.reload()
  expect decided(tab) == 0 and projected(tab) == "400 B"
  compare_latest(tab, with_pay_at(900))
  expect is_reversed(tab, "pay")
}

test "a decision about a size ends with its partner, even if the next one is as large" {
  tab = open_with("app 100 -> pay-1, pay-2\npay-1 800\npay-2 800", "app 100 -> pay-3\npay-3 900")
  tab.click("Accept pay-3")
  split(tab, "pay-3")
  expect rows(tab) == ["pay-3", "app → pay-1"]
  expect charges(tab)[0] == "+100 B" and decided(tab) == 0
  expect tab.is_visible("Dropped 1 decision whose change has gone. Undo brings it back.")
  tab.click("Undo")
  expect is_accepted(tab, "pay-3")
}

const old_pay_report = `
  {"inputs": {"main.js": {"imports": [{"path": "Old Pay.js"}]}, "Old Pay.js": {}},
   "outputs": {"out.js": {"bytes": 600, "entryPoint": "main.js", "inputs": {
     "main.js": {"bytesInOutput": 100}, "Old Pay.js": {"bytesInOutput": 500}}}}}
  `

const new_wallet_report = `
  {"inputs": {"main.js": {"imports": [{"path": "shell.js"}]},
              "shell.js": {"imports": [{"path": "New Wallet.js"}]}, "New Wallet.js": {}},
   "outputs": {"out.js": {"bytes": 1010, "entryPoint": "main.js", "inputs": {
     "main.js": {"bytesInOutput": 100}, "shell.js": {"bytesInOutput": 10},
     "New Wallet.js": {"bytesInOutput": 900}}}}}
  `

test "a restored reference stays restored through corrections to names that have spaces" {
  tab = open_with(old_pay_report, new_wallet_report)
  tab.click("Reverse main.js → shell.js")
  tab.click("Reverse main.js → Old Pay.js")
  expect projected(tab) == "600 B"

  pair_by_hand(tab, "Old Pay.js", "New Wallet.js")
  tab.reload()
  expect is_reversed(tab, "main.js → shell.js") and is_reversed(tab, "main.js → New Wallet.js")
  expect projected(tab) == "1.0 KB" and decided(tab) == 2

  split(tab, "New Wallet.js")
  expect is_reversed(tab, "main.js → shell.js") and is_reversed(tab, "main.js → Old Pay.js")
  expect projected(tab) == "600 B" and decided(tab) == 2
}
