import ./builders { renames_in }
import ./sketch { Sketch }

test "a new version or hash is a rename, even if the size has doubled" {
  expect renames_in("app 1 -> http-4.9\nhttp-4.9 100", "app 1 -> HTTP_v5\nHTTP_v5 200")
    == ["http-4.9 is HTTP_v5"]
  expect renames_in("main.3f9a2c.js 100", "main.8b1d4e.js 90")
    == ["main.3f9a2c.js is main.8b1d4e.js"]
}

test "a whole new name is paired by its size and its neighbors" {
  expect renames_in(
    "app 1 -> history\nhistory 100 -> db\ndb 5",
    "app 1 -> feed\nfeed 110 -> db\ndb 5",
  ) == ["history is feed"]
}

test "one library that replaces another isn't a rename" {
  expect renames_in("app 1 -> glide\nglide 100", "app 1 -> picasso\npicasso 110") == []
  expect renames_in("app 1 -> chat\nchat 100", "app 1 -> chat-sdk\nchat-sdk 900") == []
}

test "one rename reveals the next" {
  previous = "app 1 -> pay-1\npay-1 50 -> zip\nzip 777"
  latest = "app 1 -> pay-2\npay-2 50 -> archive\narchive 777"
  expect renames_in(previous, latest) == ["pay-1 is pay-2", "zip is archive"]
}

test "a component gets only its likeliest partner" {
  expect renames_in("app 1 -> map-1\nmap-1 100", "app 1 -> map-2, map-3\nmap-2 300\nmap-3 101")
    == ["map-1 is map-3"]
}

test "the developer has the last word" {
  previous = "app 1 -> map-1, glide\nmap-1 100\nglide 7"
  latest = "app 1 -> map-2, coil\nmap-2 100\ncoil 9000"
  map = Names { previous: "map-1", latest: "map-2" }
  var corrections = Corrections {}
  corrections.unpair(map)
  corrections.pair(Names { previous: "glide", latest: "coil" })
  expect renames_in(previous, latest, corrections) == ["glide is coil"]
  corrections.pair(map)
  expect renames_in(previous, latest, corrections) == ["glide is coil", "map-1 is map-2"]
}

test "a correction that no longer fits the builds is ignored" {
  paired = [Names { previous: "app", latest: "new" }, Names { previous: "lost", latest: "new" }]
  expect renames_in("app 1", "app 1 -> new\nnew 500", Corrections { paired }) == []
}

test "a similar name needs the same size, or a similar size and place" {
  previous = "app 1 -> home, card-reader\nhome 1\ncard-reader 100"
  expect renames_in(previous, "app 1 -> home\nhome 1 -> card-readers\ncard-readers 100")
    == ["card-reader is card-readers"]
  expect renames_in(previous, "app 1 -> home, card-readers\nhome 1\ncard-readers 110")
    == ["card-reader is card-readers"]
  expect renames_in(previous, "app 1 -> home\nhome 1 -> card-readers\ncard-readers 110") == []
}

test "a component's partner has its name, or else the pair is listed as a rename" (sketch: Sketch) {
  review = sketch.review()
  (previous, latest) = (review.previous.components, review.latest.components)
  (partners, found) = (review.pairing.partners, review.pairing.renames)
  for at, component in latest {
    namesake = previous.find_where(it => it.name == component.name)
    listed = found.filter(rename => rename.latest == at).map(rename => Int(rename.previous))
    expect [partners[at]].filter_map(it => it.map(was => Int(was)))
      == [namesake].filter_map(it => it) + listed
  }

  taken = partners.filter_map(it => it)
  expect Set.of(taken).size == taken.size
}

test "a correction holds until a later one overrules it" (sketch: Sketch) {
  review = sketch.review()
  (previous, latest) = (review.previous, review.latest)
  found = review.pairing.renames.map(rename => rename.names(previous, latest))
  (was, now) = (previous.components.map(it => it.name), latest.components.map(it => it.name))
  for at, correction in sketch.corrected {
    names = sketch.names_in(correction)
    later = sketch.corrected[at + 1..]
    is_overruled = later.any(other => {
      others = sketch.names_in(other)
      is_rival = others.previous == names.previous or others.latest == names.latest
      others == names or (correction.is_paired and other.is_paired and is_rival)
    })

    if is_overruled { continue }
    has_gone = was.has(names.previous) and not now.has(names.previous)
    is_new = now.has(names.latest) and not was.has(names.latest)
    expect found.has(names) == (correction.is_paired and has_gone and is_new)
  }
}

test "a path is compared by its last part, or by its folder if that's an index" {
  expect renames_in("src/pay/Card.tsx 900", "lib/wallet/Card.js 950")
    == ["src/pay/Card.tsx is lib/wallet/Card.js"]
  expect renames_in("src/pay.ts 900", "src/pay/index.ts 950") == ["src/pay.ts is src/pay/index.ts"]
  expect renames_in("src/features/ads/index.ts 900", "src/features/chat/index.ts 900") == []
  expect renames_in("src/features/ads/Banner.tsx 900", "src/features/ads/Wheel.tsx 900") == []
}

fn using(name: Str, bytes: Int) -> Text { "app 1 -> {name}\n{name} {bytes}" }

test "a package is paired only with one of the same name, however alike they are otherwise" {
  (gone, new) = each(
    ("node_modules/mobx", "node_modules/rxjs"),
    ("node_modules/@viz/core", "node_modules/@map/core"),
    ("node_modules/base-64", "node_modules/base-32"),
    ("node_modules/qs", "src/qs.js"),
    ("qs", "node_modules/qs"),
    ("node_modules/mobx/lib/util.js", "node_modules/rxjs/lib/util.js"),
  )
  expect renames_in(using(gone, 100), using(new, 100)) == []
}

test "a package that has moved is a rename, even if its name looks like a hash" {
  name = each("dayjs", "d3", "@viz/core", "qs/lib/parse.js")
  (gone, new) = ("node_modules/{name}", "node_modules/chart/node_modules/{name}")
  expect renames_in(using(gone, 100), using(new, 900)) == ["{gone} is {new}"]
}

test "two files of one package aren't alike just for that" {
  (gone, new) = ("node_modules/qs/parse.js", "node_modules/qs/formats.js")
  expect renames_in(using(gone, 100), using(new, 110)) == []
}

test "a file that has only moved is paired first, unless that pair has been split" {
  previous = using("pay/Card.tsx", 900)
  latest = "app 1 -> pay/Cards.tsx\npay/Cards.tsx 900 -> ui/Card.tsx\nui/Card.tsx 750"
  expect renames_in(previous, latest) == ["pay/Card.tsx is ui/Card.tsx"]
  unpaired = [Names { previous: "pay/Card.tsx", latest: "ui/Card.tsx" }]
  expect renames_in(previous, latest, Corrections { unpaired }) == ["pay/Card.tsx is pay/Cards.tsx"]
}

test "of two files with the same last part, the likelier is paired" {
  expect renames_in("a/types.ts 100", "b/types.ts 90\nc/types.ts 100")
    == ["a/types.ts is c/types.ts"]
  expect renames_in("b/types.ts 90\nc/types.ts 100", "a/types.ts 100")
    == ["c/types.ts is a/types.ts"]
}

test "a folder of 10,000 files that are all alike can be moved" {
  previous = List.filled_by(10_000, n => "src/file-{n}.js 500").join("\n")
  found = renames_in(previous, previous.replace("src/", "app/"))
  expect found == List.filled_by(10_000, n => "src/file-{n}.js is app/file-{n}.js").sorted()
}
