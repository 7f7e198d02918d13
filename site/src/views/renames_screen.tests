import test_tabs { BrowserTab, becomes_true, css, open_tab }
import ../page_helpers {
  charges, compare_both, open_with, open_with_long_tables, projected, rows, set_limit, split, teams,
}

with test_tabs

fn open_renames() -> BrowserTab {
  tab = open_tab("/")
  tab.click("Renames")
  tab
}

// The history refers to okhttp and both were renamed, so neither had quite the same neighbors.
test "the example's three renames are listed with their evidence" {
  tab = open_renames()
  expect tab.texts(css(".renames td:not(:last-child)")) == [
    "okhttp-4.11",
    "okhttp-4.12",
    "Same base name · Similar size · Similar neighbors",
    "+13,640 B",
    "qr-reader",
    "qr-scanner",
    "Same size · Similar neighbors",
    "0 B",
    "txn-history",
    "activity-feed",
    "Same size · Similar neighbors",
    "0 B",
  ]
  expect tab.texts(css(".unpaired")) == ["2 gone and 10 new are unpaired."]
}

test "splitting a pair moves bytes between the steps, and leaves their sum alone" {
  tab = open_tab("/")
  split(tab, "qr-scanner")
  expect tab.texts(css(".balance .figure")) == [
    "14,090,748 B", "+4,521,824 B", "+2,643,280 B", "+395,960 B", "−136,600 B", "−1,463,430 B",
    "20,051,782 B",
  ]
  expect tab.is_visible("Reverse payments → qr-scanner")
  tab.click("Undo")
  expect not tab.is_visible("Reverse payments → qr-scanner")
}

test "a missed rename can be paired by hand" {
  tab = open_renames()
  tab.type("Component that has gone", "promo")
  tab.click(css("[role=option]", text: "promo-banners"))
  tab.type("Its new name", "rewards ")
  tab.press("enter")
  expect tab.texts(css(".renames td:not(:last-child)"))[4..8]
    == ["promo-banners", "rewards", "Paired by you", "+112,100 B"]
  expect tab.value("Its new name") == ""
  tab.click("Changes")
  expect tab.texts(css(".inspector h2")) == ["rewards → confetti-3d"]
}

test "only something gone can be paired, and only with something new" {
  tab = open_renames()
  tab.click("Pair them")
  expect tab.is_visible("Choose a component that has gone, from the first list.")
  tab.type("Component that has gone", "gif-decoder")
  tab.type("Its new name", "payments")
  tab.press("enter")
  expect tab.is_visible("Choose a component that's new, from the second list.")
    and tab.is_disabled("Undo")
}

test "a search that's hiding renames can still be seen after one is split" {
  tab = open_with_long_tables()
  tab.click("Renames")
  tab.type("Search the renames", "screen2")
  expect becomes_true(1s, () => tab.count(css(".renames tbody strong")) == 7)
  tab.click("screen2x-2 is not a rename")
  expect tab.value("Search the renames") == "screen2"
}

test "swapping one feature for another renames only what has moved" {
  old_dayjs = "node_modules/.pnpm/dayjs@1.10.0/node_modules/dayjs"
  new_dayjs = "node_modules/.pnpm/dayjs@1.11.0/node_modules/dayjs"
  previous = """
    src/main.ts 900 -> src/features/promotions/index.ts, node_modules/mobx, src/pay/Card.tsx, {old_dayjs}
    src/features/promotions/index.ts 500 -> src/features/promotions/Banner.tsx
    src/features/promotions/Banner.tsx 2000
    node_modules/mobx 55000
    src/pay/Card.tsx 900
    {old_dayjs} 7000
    """
  latest = """
    src/main.ts 900 -> src/features/rewards/index.ts, node_modules/rxjs, src/wallet/Card.tsx, {new_dayjs}
    src/features/rewards/index.ts 520 -> src/features/rewards/Wheel.tsx
    src/features/rewards/Wheel.tsx 2100
    node_modules/rxjs 62000
    src/wallet/Card.tsx 950
    {new_dayjs} 20000
    """
  tab = open_with(previous, latest)
  expect rows(tab)[2] == "src/main.ts → src/features/rewards/index.ts"
  expect tab.texts(css(".changes .charge small"))[2] == "+2,620 B"

  tab.click("Renames")
  expect tab.texts(css(".renames tbody strong")) == [new_dayjs, "src/wallet/Card.tsx"]
  expect tab.texts(css(".renames td:nth-child(4)")) == ["+13,000 B", "+50 B"]
  tab.type("Component that has gone", "node_modules/mobx")
  tab.type("Its new name", "node_modules/rxjs")
  tab.press("escape")
  tab.click("Pair them")
  expect tab.texts(css(".renames td:nth-child(4)")) == ["+13,000 B", "+7,000 B", "+50 B"]
}

fn kit_in(folder: Str) -> Text {
  """
    src/main.ts 100 @App -> {folder}/index.ts
    {folder}/index.ts 0 @Kit -> {folder}/Button.ts, {folder}/Tabs.ts, {folder}/Menu.ts, {folder}/Card.ts
    {folder}/Button.ts 500
    {folder}/Tabs.ts 0
    {folder}/Menu.ts 0
    {folder}/Card.ts 0
    """
}

test "moving a folder with files of 0 B gives no changes" {
  tab = open_with(kit_in("src/ui"), kit_in(each("lib/ui", "src/kit")))
  expect rows(tab).size == 0
  tab.click("Renames")
  expect tab.count(css(".renames tbody strong")) == 5
}

test "growth in a folder that has moved is charged to the team that brought it" {
  chart = "lib/ui/index.ts -> lib/ui/Chart.ts\nlib/ui/Chart.ts 900"
  tab = open_with(kit_in("src/ui"), "{kit_in("lib/ui")}\n{chart}")
  expect rows(tab) == ["lib/ui/index.ts → lib/ui/Chart.ts"]
  expect teams(tab) == ["Kit"]
  expect charges(tab) == ["+900 B"]
  set_limit(tab, "700")
  tab.click("Suggest a way to fit")
  expect tab.is_visible("Reversed lib/ui/index.ts → lib/ui/Chart.ts.")
  expect projected(tab) == "600 B"
}

test "a moved file whose name looks like a hash is paired, and a suggestion keeps it" {
  file = each("404.tsx", "2fa.tsx", "b2b.tsx")
  tab = open_with(
    "src/main.ts 100 -> src/pages/{file}\nsrc/pages/{file} 1000",
    "src/main.ts 100 -> src/routes/{file}\nsrc/routes/{file} 1020",
  )
  expect rows(tab) == ["src/routes/{file}"]
  expect charges(tab) == ["+20 B"]
  set_limit(tab, "1100")
  tab.click("Suggest a way to fit")
  expect tab.is_visible("Reversed src/routes/{file}.") and tab.is_visible("Exactly at the limit")
  tab.click("Renames")
  expect tab.texts(css(".renames td:nth-child(3)"))
    == ["Same base name · Similar size · Similar neighbors"]
}

test "an index in a folder with a new name is a rename only if it has references to keep" {
  tab = open_with("app 100\nads/index.ts 500", "app 100\nchat/index.ts 500")
  expect charges(tab) == ["+500 B", "−500 B"]
  tab.click("Renames")
  expect tab.is_visible("Nothing looks like a rename.")

  compare_both(
    tab,
    "app 100 -> ads/index.ts\nads/index.ts 0",
    "app 100 -> chat/index.ts\nchat/index.ts 0",
  )
  expect tab.is_visible("Nothing has changed between these builds.")
  tab.click("Renames")
  expect tab.texts(css(".renames tbody strong")) == ["chat/index.ts"]
}
