// The figures that these tests expect were added up by hand from the listings in example/.
import test_tabs { BrowserTab, css, open_tab }
import ../page_helpers { ignore_under, open_with, open_with_nudges, projection, rows }

with test_tabs

fn select(tab: BrowserTab, title: Str) { tab.click(css("td .subject-link", text: title)) }

test "the largest change is explained first, with its shared baggage apart" {
  tab = open_tab("/")
  expect tab.texts(css(".inspector h2")) == ["home → rewards"]
  expect tab.texts(css(".components h3 span")) == ["1.47 MB"]
  expect tab.texts(css(".components .name")) == ["confetti-3d", "rewards"]
  expect tab.texts(css(".components .size")) == ["1.14 MB", "327 KB"]
  expect tab.texts(css(".baggage small")) == ["with help → live-chat", "Stays"]
  expect tab.texts(css(".baggage h3 span")) == ["934 KB"]
  expect tab.texts(css(".cuts .saving")) == ["Saves 1.14 MB", "Saves nothing"]
}

test "a feature can stay while its heaviest part is cut" {
  tab = open_tab("/")
  tab.click("Reverse rewards → confetti-3d from here")
  expect projection(tab) == "Projected 18.91 MB · 1.14 MB less than the latest build"
  expect tab.texts(css(".components .out")) == ["confetti-3d"]
  expect tab.texts(css(".decision .saving")) == ["Saves 327 KB"]
  expect tab.is_visible("Reverse rewards → confetti-3d")
}

test "shared baggage says how it's still reached, until it's freed" {
  tab = open_tab("/")
  expect tab.texts(css(".shared .charge small")) == ["+1,709,160 B", "+934,120 B"]
  select(tab, "vision-core and gpu-kernels")
  expect tab.texts(css(".components .size")) == ["1.21 MB", "499 KB"]
  tab.click("Reverse payments → card-scan from here")
  expect tab.texts(css(".route"))
    == ["vision-core stays, through app → sign-up → selfie-check → vision-core"]
  expect tab.texts(css(".shared td:last-child")) == ["Stays", "Stays"]
  tab.click("Reverse sign-up → selfie-check from here")
  expect tab.count(css(".route")) == 0
  expect tab.texts(css(".shared td:last-child")) == ["Freed", "Stays"]
}

test "a library that only changed hands is charged to nobody" {
  tab = open_tab("/")
  select(tab, "help → pdf-writer")
  expect tab.texts(css(".inspector .charge")) == ["0 B"]
  expect tab.texts(css(".components .size")) == ["655 KB"]
  expect tab.has_text(css(".caution"), "The previous build had pdf-writer too")

  tab.click("Reverse payments → pdf-writer")
  expect tab.texts(css(".decision .saving")) == ["Saves nothing"]
  expect tab.texts(css(".route"))
    == ["pdf-writer stays without it, through app → payments → pdf-writer"]
}

test "a removal and a resize are explained too" {
  tab = open_tab("/")
  select(tab, "home → promo-banners")
  expect tab.texts(css(".components .name")) == ["gif-decoder", "promo-banners"]
  select(tab, "okhttp-4.12")
  expect tab.has_text(
    css(".inspector"),
    "It went from 788,310 B to 801,950 B. It used to be called okhttp-4.11.",
  )
}

test "what two removals let go comes back with either" {
  tab = open_with("app 1 -> pay, zip\npay 20 -> zip\nzip 300", "app 1 -> pay\npay 20")
  expect tab.texts(css(".shared td")) == ["zip", "app → zip and pay → zip", "−300 B", "Gone"]
  expect tab.texts(css(".balance .figure"))
    == ["321 B", "0 B", "0 B", "0 B", "0 B", "−300 B", "21 B"]
  select(tab, "zip")
  expect tab.texts(css(".components .size")) == ["300 B"]
  tab.click("Reverse pay → zip")
  expect tab.texts(css(".shared td:last-child")) == ["Comes back"]
}

test "identical builds have nothing to explain" {
  tab = open_with("app 0", "app 0")
  expect tab.is_visible("Nothing has changed between these builds.")
  expect tab.is_visible("No two changes share anything.") and tab.count(css(".inspector")) == 0
}

test "a new component's reference to an old one can be cut too" {
  tab = open_with("app 1 -> pdf\npdf 500", "app 1 -> chat\nchat 20 -> pdf\npdf 500")
  expect tab.texts(css(".components h3 span")) == ["520 B"]
    and tab.texts(css(".inspector .charge")) == ["+20 B"]
  tab.click("chat → pdf")
  expect tab.is_visible("chat is new too, so any growth here is charged to what pulled it in.")
  tab.click("Reverse this change")
  expect projection(tab) == "Projected 21 B · 500 B less than the latest build"
}

test "a long list starts with its largest, and shows more on request" {
  parts = List.filled_by(7, n => "sdk -> part{n}\npart{n} {n + 1} KB").join("\n")
  tab = open_with("app 1", "app 1 -> sdk\nsdk 1\n{parts}")
  expect tab.texts(css(".components .name")) == ["part6", "part5", "part4", "part3", "part2"]
  expect tab.texts(css(".components h3 span")) == ["28 KB"]
  tab.click("Show 3 more")
  expect tab.texts(css(".components .name"))[5..] == ["part1", "part0", "sdk"]
}

test "a cut inside shared baggage frees part of it" {
  tab = open_tab("/")
  select(tab, "payments → card-scan")
  tab.click("Reverse vision-core → gpu-kernels from here")
  expect tab.texts(css(".shared td:last-child")) == ["Partly freed", "Stays"]
  expect projection(tab) == "Projected 19.55 MB · 499 KB less than the latest build"
}

test "a component that's now reached another way is shown by its latest route" {
  tab = open_with("app 1 -> pay, pdf\npay 20\npdf 500", "app 1 -> pay\npay 20 -> pdf\npdf 600")
  select(tab, "app → pdf")
  expect tab.texts(css(".route")) == ["pdf is still in the latest build, through app → pay → pdf"]
  select(tab, "pdf")
  expect tab.texts(css(".route")) == ["It's in the app through app → pay → pdf"]
}

test "a new reference to an old component has no smaller cuts to offer" {
  tab = open_with(
    "app 1 -> pay\npay 20\nhelp 3",
    "app 1 -> pay\npay 20 -> scan\nscan 400\nhelp 3 -> pay",
  )
  select(tab, "help → pay")
  expect tab.texts(css(".inspector h2")) == ["help → pay"] and tab.count(css(".cuts")) == 0
}

test "a reference isn't said to be all that keeps what a restored one keeps too" {
  tab = open_tab("/")
  select(tab, "help → pdf-writer")
  expect tab.texts(css(".components h3 span")) == ["655 KB"]
  tab.click("Reverse payments → pdf-writer")
  expect tab.count(css(".components")) == 0 and tab.count(css(".caution")) == 0
}

test "what a restored reference brings back isn't said to stay" {
  tab = open_with("app 1 -> pay, zip\npay 20 -> zip\nzip 300", "app 1 -> pay\npay 20")
  select(tab, "zip")
  tab.click("Reverse pay → zip")
  expect tab.texts(css(".route")) == ["zip comes back, through app → pay → zip"]
}

fn selected(tab: BrowserTab) -> List<Text> { tab.texts(css(".inspector h2")) }

test "when the selected change becomes small, the largest that's left is selected, and stays so" {
  tab = open_with_nudges()
  select(tab, "pay")
  ignore_under(tab, "40")
  expect selected(tab) == ["pay"]
  ignore_under(tab, "41")
  expect selected(tab) == ["app → ads"]
  ignore_under(tab, "")
  expect selected(tab) == ["app → ads"]
}

test "when the selected baggage becomes small, the largest change that's left is selected" {
  tab = open_tab("/")
  select(tab, "video-player")
  ignore_under(tab, "934,120")
  expect selected(tab) == ["video-player"]
  ignore_under(tab, "934,121")
  expect selected(tab) == ["home → rewards"]
}

test "a change becomes small when its reversal is taken back, wherever that's done" {
  tab = open_with("app 1", "app 1 -> maps, chat\nmaps 500\nchat 7")
  tab.click("Reverse app → chat")
  ignore_under(tab, "100")
  select(tab, "app → chat")
  expect selected(tab) == ["app → chat"]
  tab.click(each("Reverse this change", "Accept app → chat", "Reverse app → chat on the map"))
  expect selected(tab) == ["app → maps"] and rows(tab).size == 1
}

test "small cuts and small baggage are still offered inside a change, and can be opened" {
  tab = open_with(
    "app 1",
    "app 1 -> chat, maps\nchat 500 -> emoji, util\nemoji 6\nmaps 300 -> util\nutil 20",
  )
  ignore_under(tab, "100")
  expect tab.texts(css(".cuts .subject-link")) == ["chat → util", "chat → emoji"]
  tab.click(css(".baggage .subject-link"))
  expect selected(tab) == ["util"] and tab.count(css(".shared tbody strong")) == 0

  select(tab, "app → chat")
  tab.click("chat → emoji")
  expect selected(tab) == ["chat → emoji"]
  tab.click("Accept this change")
  expect selected(tab) == ["chat → emoji"] and rows(tab).size == 2
  tab.click("Reverse this change")
  expect selected(tab) == ["chat → emoji"] and rows(tab).size == 3
  tab.click("Reverse this change")
  expect selected(tab) == ["app → chat"]
}
