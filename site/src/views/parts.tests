import test_tabs { css }
import ../page_helpers { open_with }

with test_tabs

const path = "src/features/onboarding/identity/verification/components/SelfieCapture.tsx"

test "a long path can wrap after each slash, and reads as it was written" {
  tab = open_with("app 1", "app 1 -> {path}\n{path} 500")
  for place in [".changes tbody strong", ".inspector h2", ".inspector .name"] {
    expect tab.count(css("{place} wbr")) == 6 and tab.texts(css(place))[0].ends_with(path)
  }

  tab.click("Reverse this change")
  tab.click("Trimming lists")
  expect tab.count(css(".team li wbr")) == 12 and tab.texts(css(".team small")) == ["Drops {path}."]
}

test "every screen fits a phone, with long paths on it" {
  (was, now) = (path.replace("Selfie", "old/Card"), path.replace("Selfie", "Card"))
  tab = open_with("app 1 -> {was}\n{was} 90", "app 1 -> {path}, {now}\n{path} 500\n{now} 99")
  tab.resize(360, 740)
  tab.click("Reverse this change")
  for screen in ["Builds", "Renames", "Changes", "Trimming lists"] {
    tab.click(screen)
    expect not tab.overflows_horizontally(css("html"))
  }
}
