// The figures that these tests expect were added up by hand from the listings in example/.
import test_tabs { css, open_tab }
import ../page_helpers { open_with, set_limit, verdict }

with test_tabs

test "the page opens on the example, which is over its limit" {
  tab = open_tab("/")
  expect verdict(tab) == "4.05 MB over the limit"
  expect tab.texts(css(".marker")) == ["Limit 16.00 MB", "Previous 14.09 MB"]
}

test "the verdict follows the limit, to the byte" {
  tab = open_tab("/")
  for (limit, expected) in [
    ("20,051,781", "1 B over the limit"),
    ("20051782 B", "Exactly at the limit"),
    ("21 mb", "Fits, with 948 KB to spare"),
  ] {
    set_limit(tab, limit)
    expect verdict(tab) == expected
  }

  tab.reload()
  expect tab.value("Limit") == "21 MB"
}

test "a limit that isn't a size is refused" {
  tab = open_tab("/")
  set_limit(tab, "plenty")
  expect tab.is_visible("Write the limit as a size, such as 16 MB.")
    and tab.value("Limit") == "16 MB"
  expect verdict(tab) == "4.05 MB over the limit"
}

test "an app that's been trimmed to exactly its limit fits" {
  tab = open_with("app 100", "app 100 -> maps\nmaps 1")
  set_limit(tab, "100")
  expect tab.count(css(".gauge.fits")) == 0 and tab.is_visible("Suggest a way to fit")
  tab.click("Reverse app → maps")
  expect tab.count(css(".gauge.fits")) == 1 and tab.is_visible("See the trimming lists")
}

test "the gauge and the waterfall are drawn to scale" {
  tab = open_with("app 600 -> ads\nads 200", "app 600 -> maps, chat\nmaps 300\nchat 100")
  set_limit(tab, "850")
  tab.set_reduced_motion(true)
  tab.click("Reverse app → chat")

  track = tab.bounding_box(css(".track")).width
  percents = [".trimmed", ".over", ".within"].map(
    fill => (100.0 * tab.bounding_box(css(".track {fill}")).width / track).round()
  )
  expect percents == [100.0, 90.0, 85.0]

  (limit, within) = (tab.bounding_box(css(".marker.limit")), tab.bounding_box(css(".within")))
  expect (limit.x - (within.x + within.width)).abs() < 1.0

  // The app rises by 400 bytes and then falls by 200, so the fall is the top half of the rise.
  rise = tab.bounding_box(css(".balance [data-tone=added] span"))
  fall = tab.bounding_box(css(".balance [data-tone=removed] span"))
  expect (fall.y - rise.y).abs() < 1.0 and (2.0 * fall.height - rise.height).abs() < 1.0
}
