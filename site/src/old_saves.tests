import json
import test_tabs { css }
import ./builders { review_of }
import ./listing
import ./page_helpers {
  ads_lapsed, charges, compare_both, compare_latest, decided, is_accepted, is_reversed, one_dropped,
  open_saved, open_with_nudges, pair_by_hand, projected, reload_with_choices, rows, split, teams,
  verdict, with_ads, with_pay_at,
}
import ./saved_choices { SavedChoices }

with test_tabs

// The choices as the first version of the page saved them.
fn first_choices(decided_keys: Str, corrected: Str = "\{}") -> Text {
  "\{\"corrections\":{corrected},\"decisions\":{decided_keys}}"
}

test "an acceptance that was saved with no weight has its weight in the saved builds" {
  tab = open_saved(
    "app 100",
    with_ads(500),
    `{"limit":16000000,"corrections":{"paired":[],"unpaired":[]},"decisions":{"added app → ads":"accepted"}}`,
  )
  expect is_accepted(tab, "app → ads")
  if each(false, true) { compare_latest(tab, with_ads(550)) }
  compare_latest(tab, with_ads(551))
  expect not is_accepted(tab, "app → ads") and tab.is_visible(ads_lapsed)
}

test "a restore that an earlier page's correction had lost opens on its reference" {
  (corrected, key, title) = each(
    (`{"paired":[{"previous":"pay-1","latest":"pay-2"}]}`, "app → pay-1", "app → pay-2"),
    (`{"unpaired":[{"previous":"pay-1","latest":"pay-2"}]}`, "app → pay-2", "app → pay-1"),
  )
  tab = open_saved(
    "app 100 -> pay-1\npay-1 500",
    "app 100 -> shell\nshell 10 -> pay-2\npay-2 500",
    first_choices(
      "\{\"added app → shell\":\"reversed\",\"removed {key}\":\"reversed\"}",
      corrected,
    ),
  )
  expect is_reversed(tab, title) and projected(tab) == "600 B" and tab.is_disabled("Undo")
}

test "a reversal that an earlier page's split had hidden comes back to its own pair alone" {
  tab = open_saved(
    "app 100 -> pay-1, ads\npay-1 800\nads 5000",
    "app 100 -> pay-3\npay-3 900",
    first_choices(
      `{"resized pay-3":"reversed"}`,
      `{"unpaired":[{"previous":"pay-1","latest":"pay-3"}]}`,
    ),
  )
  partner = each("pay-1", "ads")
  pair_by_hand(tab, partner, "pay-3")
  expect is_reversed(tab, "pay-3") == (partner == "pay-1")
}

test "a reversal that was saved with no sizes has those of the saved builds" {
  tab = open_saved(with_pay_at(500), with_pay_at(900), first_choices(`{"resized pay":"reversed"}`))
  expect is_reversed(tab, "pay") and tab.count(css(".toast")) == 0
  compare_latest(tab, with_pay_at(600))
  expect is_reversed(tab, "pay")
  compare_latest(tab, with_pay_at(300))
  expect decided(tab) == 0 and tab.is_visible(one_dropped)
}

test "decisions that were saved before a move was paired follow it, or are told of and kept" {
  tab = open_saved(
    "main 100 -> a/404.tsx, nav\nnav 50 -> a/404.tsx\na/404.tsx 1000",
    "main 100 -> b/404.tsx, nav\nnav 50\nb/404.tsx 1020",
    first_choices(`{"added main → b/404.tsx":"accepted","removed nav → a/404.tsx":"reversed"}`),
  )
  expect is_reversed(tab, "nav → b/404.tsx") and decided(tab) == 1
  expect tab.is_visible(
    "1 saved decision is about a change that has gone. Correcting the renames can bring it back."
  )

  tab.reload()
  expect tab.count(css(".toast")) == 0
  split(tab, "b/404.tsx")
  expect is_accepted(tab, "main → b/404.tsx") and is_reversed(tab, "nav → a/404.tsx")
}

test "an acceptance that was saved with no sizes doesn't cover the next release" {
  tab = open_saved(with_pay_at(500), with_pay_at(900), first_choices(`{"resized pay":"accepted"}`))
  expect is_accepted(tab, "pay")
  compare_both(tab, with_pay_at(900), with_pay_at(1340))
  expect decided(tab) == 0 and tab.is_visible(one_dropped)
}

test "what an earlier page saved opens with no rules" {
  tab = open_saved(
    "app 100",
    "app 100 @Core -> ads\nads 500",
    `{"decisions":{"added app → ads":"reversed"}}`,
  )
  expect teams(tab) == ["Core"] and projected(tab) == "100 B"
  tab.click("Builds")
  expect tab.value("Team rules") == ""
}

test "what was saved without a size opens with none, and with all of its decisions" {
  tab = open_with_nudges()
  reload_with_choices(
    tab,
    `{"limit":2500,"corrections":{"paired":[],"unpaired":[]},"decisions":{"resized pay":"accepted","resized help":"reversed"},"weights":{"resized pay":40}}`,
  )
  expect tab.value("Ignore changes under") == ""
    and rows(tab) == ["app → ads", "help", "pay", "feed"]
  expect is_accepted(tab, "pay")
  expect verdict(tab) == "700 B over the limit"
}

test "a listing that an earlier page saved still opens if it starts with a brace" {
  tab = open_saved("\{app} 100", "\{app} 100 -> ads\nads 500")
  expect rows(tab) == ["\{app} → ads"] and charges(tab) == ["+500 B"]
  expect tab.texts(css(".changes .saving")) == ["Saves 500 B"]
}

test "an acceptance with no saved weight, which a correction had hidden, comes back as it was" {
  (previous, latest) = ("app 1 -> map-1\nmap-1 100", "app 1 -> map-2\nmap-2 120")
  var choices = json.decode<SavedChoices>(`{"decisions":{"resized map-2":"accepted"}}`).choices()
  choices.corrections.unpair(renames.Names { previous: "map-1", latest: "map-2" })
  apart = Review(listing.parse(previous), listing.parse(latest), choices.corrections)
  paired = review_of(previous, latest)
  expect upgrade_keys(edit choices.decided, apart, choices.corrections) == 1
  expect choices.follow_correction(apart, paired).lapses == []

  grown = review_of(previous, "app 1 -> map-2\nmap-2 123")
  [lapse] = choices.follow_builds(paired, grown).lapses else panic("one acceptance lapses")
  expect (lapse.change.title(grown.both), lapse.accepted_weight, lapse.weight) == ("map-2", 20, 23)
}
