// The figures that these tests expect were added up by hand from the listings in example/.
import test_tabs { css, open_blank_tab, open_tab }

with test_tabs

test "the page opens on the example, which is over its limit" {
  tab = open_tab("/")
  expect tab.texts(css(".verdict h2")) == ["4.05 MB over the limit"]
  expect tab.texts(css(".marker")) == ["Limit 16.00 MB", "Previous 14.09 MB"]
}

test "the waterfall leads from one build's size to the other's" {
  tab = open_tab("/")
  expect tab.texts(css(".balance .figure")) == [
    "14,090,748 B", "+3,675,324 B", "+2,643,280 B", "+395,960 B", "−136,600 B", "−616,930 B",
    "20,051,782 B",
  ]
  expect tab.is_visible("The five steps add up to +5,961,034 B.")
}

test "the verdict follows the limit, to the byte" {
  tab = open_tab("/")
  for (limit, verdict) in [
    ("20,051,781", "1 B over the limit"),
    ("20051782 B", "Exactly at the limit"),
    ("21 mb", "Fits, with 948 KB to spare"),
  ] {
    tab.type("Limit", limit)
    tab.press("enter")
    expect tab.texts(css(".verdict h2")) == [verdict]
  }

  tab.reload()
  expect tab.value("Limit") == "21 MB"
}

test "a limit that isn't a size is refused" {
  tab = open_tab("/")
  tab.type("Limit", "plenty")
  tab.press("enter")
  expect tab.is_visible("Write a size such as 16 MB.") and tab.value("Limit") == "16 MB"
  expect tab.texts(css(".verdict h2")) == ["4.05 MB over the limit"]
}

test "saved listings that can't be read give way to the example" {
  tab = open_blank_tab()
  tab.visit("/")
  tab.store(:local, "listings", `{"previous": "app -> lost", "latest": "app 1"}`)
  tab.reload()
  expect tab.texts(css(".verdict h2")) == ["4.05 MB over the limit"]
}
