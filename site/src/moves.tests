import ./builders { renames_in, review_of }

// Some names look like hashes or have no letters, and some differ only in their extension.
const files = [
  "404.tsx", "404.css", "2fa.tsx", "_.ts", "Button.ts", "Button.css", "ui.ts", "index.ts",
  "index.css", ".env",
]

table Folder | path: Str {
  top        | ""
  source     | "src/"
  ui         | "src/ui/"
  moved_ui   | "lib/ui/"
  button     | "lib/Button/"
}

type Slot = Int where 0 <= it < 10
type Hundreds = Int where 0 <= it <= 2
data File { from: Folder, to: Folder, hundreds: Hundreds }

fn listing_of(drawn: [File; 10], references: [(Slot, Slot)], has_moved: Bool) -> Text {
  paths = List.filled_by(
    10,
    at => "{(if has_moved { drawn[at].to } else { drawn[at].from }).path}{files[at]}",
  )
  sizes = List.filled_by(10, at => "{paths[at]} {100 * drawn[at].hundreds}")
  (sizes + references.map(((from, to)) => "{paths[from]} -> {paths[to]}")).join("\n")
}

test "moving files that each keep a name of their own gives no changes" (
  drawn: [File; 10],
  more: [(Slot, Slot); 8],
  indexed: (Slot, Slot),
) {
  // An index in a folder with a new name is only known by its references, so each is given one.
  references: List<(Slot, Slot)> = more.list() + [(7, indexed.0 % 7), (indexed.1 % 7, 8)]
  review = review_of(listing_of(drawn, references, false), listing_of(drawn, references, true))
  expect review.changes == []
}

type FewBytes = Int where 0 <= it <= 12

test "a path with a close size is paired by its last part alone" (
  slot: Slot,
  was: FewBytes,
  now: FewBytes,
) {
  (gone, new) = ("src/ui/{files[slot]}", "lib/ui/{files[slot]}")
  found = renames_in("{gone} {was}", "app 1000 -> {new}\n{new} {now}")
  is_close = 5 * min(was, now) >= 4 * max(was, now)
  expect found == if is_close { ["{gone} is {new}"] } else { [] }
}

test "files of 0 B, or with names like hashes, aren't alike just for that" {
  (gone, new) = each(
    ("src/Tabs.ts 0", "src/Menu.ts 0"),
    ("src/Tab.ts 0", "src/Tabs.ts 0"),
    ("src/404.tsx 1000", "src/500.tsx 1020"),
    ("src/404.tsx 1000", "lib/404.tsx 2000"),
    ("node_modules/qs/404.js 0", "node_modules/mobx/404.js 0"),
  )
  found = renames_in("app 1 -> {gone.cut(' ').0}\n{gone}", "app 1 -> {new.cut(' ').0}\n{new}")
  expect found == []
}

test "one feature's index isn't another's, if it refers to something else" {
  found = renames_in(
    "app 1 -> ads/index.ts\nads/index.ts 0 -> ads/Banner.ts\nads/Banner.ts 900",
    "app 1 -> chat/index.ts\nchat/index.ts 0 -> chat/Room.ts\nchat/Room.ts 5000",
  )
  expect found == []
}

test "a file's whole name and exact size outrank a base name that another file has too" {
  found = renames_in("src/Card.ts 100", "lib/Card.css 100\nCard.ts 100")
  expect found == ["src/Card.ts is Card.ts"]
}
