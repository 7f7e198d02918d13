import test_tabs { css }
import ./page_helpers {
  compare_latest, decided, is_accepted, is_reversed, open_saved, open_with, pair_by_hand, split,
}

with test_tabs

fn with_map_2(pay: Int) -> Text { "app 100 -> pay, map-2\npay {pay}\nmap-2 120" }

const with_map_1 = "app 100 -> pay, map-1\npay 500\nmap-1 100"

// Pay was accepted at 900 B and is now 920 B. The reversal of map-2 is hidden by a split.
const saved_after_split = `
  {"limit":16000000,"ignore_under":0,
  "corrections":{"paired":[],"unpaired":[{"previous":"map-1","latest":"map-2"}]},
  "decisions":{"resized map-1 → map-2":"reversed","resized pay":"accepted"},
  "weights":{"resized pay":400},
  "sizes":{"resized map-1 → map-2":{"previous":100,"latest":120},
  "resized pay":{"previous":500,"latest":900}},
  "is_from_earlier_page":false}
  `

test "the choices are saved in the form that a page which is still open can read" {
  tab = open_with(with_map_1, with_map_2(900))
  tab.click("Accept pay")
  tab.click("Reverse map-2")
  compare_latest(tab, with_map_2(920))
  split(tab, "map-2")
  expect tab.stored(:local, "choices") == saved_after_split.replace("\n", "")
}

test "what was saved opens with its weights, its sizes and its hidden decisions" {
  tab = open_saved(with_map_1, with_map_2(920), saved_after_split)
  expect tab.count(css(".toast")) == 0 and is_accepted(tab, "pay") and decided(tab) == 1
  pair_by_hand(tab, "map-1", "map-2")
  expect is_reversed(tab, "map-2")
  compare_latest(tab, with_map_2(941))
  expect tab.is_visible("1 acceptance has lapsed: pay grew from 400 B to 441 B.")
  expect tab.is_visible("Kept 1 earlier decision.")
}
