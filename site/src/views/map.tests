import test_tabs { css, open_tab }
import ../page_helpers { open_with }

with test_tabs

test "each box has its own change in size, and its kind's color" {
  tab = open_tab("/")
  expect tab.texts(css(".box[data-tone=shared] text"))
    == ["video-player", "+934 KB", "vision-core", "+1.21 MB", "gpu-kernels", "+499 KB"]
  expect tab.texts(css(".box[data-tone=grown] text"))
    == ["translations", "+382 KB", "okhttp-4.12", "+14 KB"]
  expect tab.texts(css(".box.out text")) == ["promo-banners", "−215 KB", "gif-decoder", "−402 KB"]
  expect tab.count(css(".box[data-tone=added]")) == 7 and tab.count(css(".left-out")) == 0
}

test "cutting on the map fades out only what nothing else reaches" {
  tab = open_tab("/")
  tab.click("Reverse payments → card-scan on the map")
  expect tab.texts(css(".box.out .name"))[2..] == ["card-scan", "digits-model"]
  expect tab.texts(css(".inspector h2")) == ["payments → card-scan"]
  tab.press_in("Reverse sign-up → selfie-check on the map", "enter")
  expect tab.texts(css(".box.out .name"))[2..]
    == ["card-scan", "digits-model", "selfie-check", "face-model", "vision-core", "gpu-kernels"]
}

test "a reference is as thick as its charge, and dotted once it's cut" {
  tab = open_with("app 1", "app 1 -> maps, chat\nmaps 4000\nchat 1000")
  expect tab.attribute(css(".link:nth-child(1) .wire"), "stroke-width") == "5.4"
  expect tab.attribute(css(".link:nth-child(2) .wire"), "stroke-width") == "2.4"
  expect tab.count(css(".link.unused")) == 0
  tab.click("Reverse app → chat")
  expect tab.count(css(".link.unused")) == 1 and tab.count(css(".link.unused:nth-child(2)")) == 1
}

test "a box leads to the change that it's charged to" {
  tab = open_tab("/")
  tab.click("Explain face-model")
  expect tab.texts(css(".inspector h2")) == ["sign-up → selfie-check"]
  expect tab.texts(css(".box.selected .name")) == ["selfie-check", "face-model"]
  tab.click("Explain gpu-kernels")
  expect tab.texts(css(".inspector h2")) == ["vision-core and gpu-kernels"]
}

expect shortened("com.example.payments.receipts") == "…ments.receipts" and shortened("app") == "app"

test "the references of a component that has left are dotted too" {
  tab = open_with("app 1", "app 1 -> maps\nmaps 40 -> tiles\ntiles 10")
  tab.click("Reverse app → maps")
  expect tab.count(css(".link.unused")) == 2
}

test "two references that cross each have scissors of their own" {
  tab = open_with(
    "app 1 -> pay, help\npay 1\nhelp 1",
    "app 1 -> pay, help\npay 1 -> maps, fonts\nhelp 1 -> maps, fonts\nmaps 100\nfonts 900",
  )
  places = ["pay → fonts", "help → maps"].map(
    title => tab.attribute("Reverse {title} on the map", "transform")
  )
  expect places[0] != places[1] and tab.count(css(".scissors")) == 4
}
