import test_tabs { BrowserTab, css, open_blank_tab, open_tab, wait }
import ../page_helpers { compare_latest, ignore_under, open_with, open_with_nudges, store_builds }

with test_tabs

test "each box has its own change in size, and its kind's color" {
  tab = open_tab("/")
  expect tab.texts(css(".box[data-tone=shared] text"))
    == ["video-player", "+934 KB", "vision-core", "+1.21 MB", "gpu-kernels", "+499 KB"]
  expect tab.texts(css(".box[data-tone=grown] text"))
    == ["translations", "+382 KB", "okhttp-4.12", "+14 KB"]
  expect tab.texts(css(".box.out text")) == ["promo-banners", "−215 KB", "gif-decoder", "−402 KB"]
  expect tab.count(css(".box[data-tone=added]")) == 7 and tab.count(css(".left-out")) == 0
}

test "cutting on the map fades out only what nothing else reaches" {
  tab = open_tab("/")
  tab.click("Reverse payments → card-scan on the map")
  expect tab.texts(css(".box.out .name"))[2..] == ["card-scan", "digits-model"]
  expect tab.texts(css(".inspector h2")) == ["payments → card-scan"]
  tab.press_in("Reverse sign-up → selfie-check on the map", "enter")
  expect tab.texts(css(".box.out .name"))[2..]
    == ["card-scan", "digits-model", "selfie-check", "face-model", "vision-core", "gpu-kernels"]
}

test "a reference is as thick as its charge, and dotted once it's cut" {
  tab = open_with("app 1", "app 1 -> maps, chat\nmaps 4000\nchat 1000")
  expect tab.attribute(css(".link:nth-child(1) .wire"), "stroke-width") == "5.4"
  expect tab.attribute(css(".link:nth-child(2) .wire"), "stroke-width") == "2.4"
  expect tab.count(css(".link.unused")) == 0
  tab.click("Reverse app → chat")
  expect tab.count(css(".link.unused")) == 1 and tab.count(css(".link.unused:nth-child(2)")) == 1
}

test "a box leads to the change that it's charged to" {
  tab = open_tab("/")
  tab.click("Explain face-model")
  expect tab.texts(css(".inspector h2")) == ["sign-up → selfie-check"]
  expect tab.texts(css(".box.selected .name")) == ["selfie-check", "face-model"]
  tab.click("Explain gpu-kernels")
  expect tab.texts(css(".inspector h2")) == ["vision-core and gpu-kernels"]
}

expect shortened("com.example.payments.receipts", 15) == "…ments.receipts"
expect shortened("app", 15) == "app"

test "a long name is shown whole if the map has room, and otherwise by its end" {
  name = "com.example.payments.receipts"
  tab = open_with("app 1", "app 1 -> {name}\n{name} 9")
  expect tab.texts(css(".box .name")) == ["app", name]
  compare_latest(tab, "app 1 -> {name}\n{name} 9 -> a\na 1 -> b\nb 1 -> c\nc 1")
  expect tab.texts(css(".box .name"))[1] == "…ments.receipts"
}

test "the references of a component that has left are dotted too" {
  tab = open_with("app 1", "app 1 -> maps\nmaps 40 -> tiles\ntiles 10")
  tab.click("Reverse app → maps")
  expect tab.count(css(".link.unused")) == 2
}

test "two references that cross each have scissors of their own" {
  tab = open_with(
    "app 1 -> pay, help\npay 1\nhelp 1",
    "app 1 -> pay, help\npay 1 -> maps, fonts\nhelp 1 -> maps, fonts\nmaps 100\nfonts 900",
  )
  places = ["pay → fonts", "help → maps"].map(
    title => tab.attribute("Reverse {title} on the map", "transform")
  )
  expect places[0] != places[1] and tab.count(css(".scissors")) == 4
}

test "a small change is left off the map, unless it's reversed" {
  tab = open_with_nudges()
  for size in ["41", "100"] {
    ignore_under(tab, size)
    expect tab.texts(css(".box .name")) == ["app", "help", "ads"]
      and tab.count(css(".left-out")) == 0
  }

  ignore_under(tab, "40")
  expect tab.texts(css(".box[data-tone] .name")) == ["pay", "feed", "help", "ads"]
  tab.click("Reverse pay")
  ignore_under(tab, "100")
  expect tab.texts(css(".box[data-tone] .name")) == ["pay", "help", "ads"]
}

fn tones_of_links(tab: BrowserTab) -> List<Text> {
  List.filled_by(
    tab.count(css(".link .wire")),
    at => tab.attribute(css("g.link:nth-child({at + 1})"), "data-tone") else "",
  )
}

test "a small change on the way to a large one is drawn as if it hadn't changed" {
  longer_way = "home 1 -> menu\nmenu 1 -> pay"
  tab = open_with(
    "app 100 @Core -> home\n{longer_way}\npay 500",
    "app 106 @Core -> home, shell\n{longer_way}\nshell 20 @Web -> pay\npay 900",
  )
  expect tab.texts(css(".box .growth")) == ["+6 B", "+400 B", "+20 B"]
  expect tab.is_visible("Explain app") and tab.is_visible("Reverse app → shell on the map")

  ignore_under(tab, "100")
  expect tab.texts(css(".box .growth")) == ["Core", "+400 B", "Web"]
  expect tab.texts(css(".box:is([data-tone], [role]) .name")) == ["pay"]
  expect tab.count(css(`.bar[width="0"]`)) == 2 and tab.count(css(".scissors")) == 0
  expect tones_of_links(tab) == ["", ""]
}

test "the only way to a large component stays on the map, however little it's charged" {
  tab = open_with(
    "app 100 @Core -> pay\npay 500",
    "app 106 @Core -> shell\nshell 20 @Web -> pay\npay 900",
  )
  ignore_under(tab, "100")
  expect tab.texts(css(".box .growth")) == ["Core", "+400 B", "+20 B"]
  expect tab.is_visible("Reverse app → shell on the map") and tab.count(css(".scissors")) == 2
  expect tones_of_links(tab) == ["added", "added", "removed"]
}

test "baggage that a large change shares stays on the map, without the small one's scissors" {
  tab = open_with(
    "app 1 -> pay\npay 1",
    "app 1 -> pay, util\npay 1 -> maps\nmaps 500 -> util\nutil 20",
  )
  ignore_under(tab, "100")
  expect tab.texts(css(".box[data-tone=shared] text")) == ["util", "+20 B"]
  expect tab.count(css(".scissors")) == 1 and tab.is_visible("Reverse pay → maps on the map")
  expect tones_of_links(tab) == ["", "", "added", ""]
}

fn file(n: Int) -> Text { "src/features/rewards/Widget{n}.tsx" }

// Each of 40 files is larger than the one before, and is imported by what `parent` gives.
fn open_with_forty_files(
  width: Int,
  parent: fn(Int) -> Text,
  have_grown: Bool = false,
) -> BrowserTab {
  imports = List.filled_by(40, n => "{parent(n)} -> {file(n)}\n").join("")
  before = if have_grown { imports + List.filled_by(40, n => "{file(n)} 1\n").join("") } else { "" }
  after = imports + List.filled_by(40, n => "{file(n)} {1000 + n}\n").join("")
  tab = open_blank_tab()
  tab.resize(width, 800)
  tab.visit("/")
  store_builds(tab, "{before}main 1", "{after}main 1")
  tab.reload()
  wait(1s)
  tab
}

fn is_in_view(tab: BrowserTab, target: Str) -> Bool {
  (frame, it) = (tab.bounding_box(css(".viewport")), tab.bounding_box(target))
  frame.x <= it.x
    and it.x + it.width <= frame.x + frame.width
    and frame.y <= it.y
    and it.y + it.height <= frame.y + frame.height
}

// A name is 12.5 units high, and its box is 42.
fn name_pixels(tab: BrowserTab) -> F64 {
  tab.bounding_box(css(".box.selected .frame")).height / 43.0 * 12.5
}

test "a map of 40 changed files opens with legible names, on the selected change" {
  tab = open_with_forty_files(each(1280, 390), _ => "main")
  expect name_pixels(tab) >= 10.5 and is_in_view(tab, "Explain {file(39)}")
  expect is_in_view(tab, "Reverse main → {file(39)} on the map")
  expect not is_in_view(tab, "Explain {file(13)}")

  // The last of these wasn't on the map.
  for n in [20, 15, 2] {
    tab.type("Search the changes", "Widget{n}.")
    wait(1s)
    tab.click(css(".changes .subject-link"))
    wait(1s)
    expect name_pixels(tab) >= 10.5 and is_in_view(tab, "Explain {file(n)}")
  }
}

test "a wide map opens as legibly as a tall one" {
  tab = open_with_forty_files(
    1280,
    n => if n == 0 { "main" } else { file(n - 1) },
    have_grown: true,
  )
  expect name_pixels(tab) >= 10.5 and is_in_view(tab, "Explain {file(39)}")
}

test "a large map stays still when something in view is chosen, and can still be shown whole" {
  tab = open_with_forty_files(1280, _ => "main")
  place = tab.bounding_box("Explain {file(37)}")
  tab.click("Explain {file(37)}")
  tab.click("Reverse main → {file(38)} on the map")
  wait(1s)
  expect tab.bounding_box("Explain {file(37)}") == place
  tab.click("Show all")
  wait(1s)
  expect is_in_view(tab, "Explain {file(13)}") and is_in_view(tab, "Explain {file(14)}")
}
