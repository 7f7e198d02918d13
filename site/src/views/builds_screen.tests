import test_tabs { css, open_tab }
import ../page_helpers { charges, compare_latest, open_with, projection, rows, split, verdict }

with test_tabs

test "pasted builds replace the example, and outlast a reload" {
  tab = open_tab("/")
  tab.click("paste your own builds")
  expect tab.value("Previous build") == "" and tab.is_disabled("Compare")
  tab.type("Previous build", "app 1 MB")
  tab.type("Latest build", "app 1 MB -> maps\nmaps 16 MB")
  expect tab.texts(css(".reading p")) == [
    "1 component, 0 references, 1,000,000 B",
    "1 component is left without a team.",
    "2 components, 1 reference, 17,000,000 B",
    "2 components are left without a team.",
  ]
  tab.click("Compare")
  tab.reload()
  expect verdict(tab) == "1.00 MB over the limit"
  expect rows(tab) == ["app → maps"]
  expect not tab.is_visible("paste your own builds")
}

test "a listing with a mistake says where, and can't be compared" {
  tab = open_tab("/")
  tab.click("Builds")
  tab.type("Latest build", "app 1 MB -> maps\nfonts big")
  expect tab.texts(css(".reading .danger")) == [
    "Line 1: “maps” has no line that gives its size.",
    "Line 2: “big” isn't a size. Write one such as 120 KB, and an @ before a team.",
  ]
  expect tab.is_disabled("Compare")
  tab.type("Latest build", "app 1 -> a b c d e f g")
  expect tab.texts(css(".reading .danger")).last() == "…and 2 more."
}

test "a half-finished edit waits on another screen, until it's discarded" {
  tab = open_tab("/")
  tab.click("Builds")
  tab.type("Latest build", "app ")
  tab.click("Changes")
  expect verdict(tab) == "4.05 MB over the limit"
  tab.click("Go back to them")
  expect tab.value("Latest build") == "app "
  tab.click("Discard edits")
  expect tab.value("Latest build").starts_with("# Pocket Pay 4.2")
    and tab.is_disabled("Discard edits")
}

test "a circle with no way in is pointed out" {
  tab = open_tab("/")
  tab.click("Builds")
  tab.type("Latest build", "app 1 -> home\nhome 1 -> app")
  expect tab.has_text(css(".reading .warning"), "app and home refer to each other")
  tab.type("Latest build", "app 1 -> home\nhome 1 -> app\nentry: app")
  expect tab.count(css(".reading .warning")) == 0
}

test "a new circle starts at the entry point that the previous build had" {
  latest = "app 100 -> pay, chat\npay 200\nchat 500 -> app"
  tab = open_with("app 100 -> pay\npay 200", latest)
  expect rows(tab) == ["app → chat"]
  expect charges(tab) == ["+500 B"]
  expect tab.texts(css(".changes .saving")) == ["Saves 500 B"]
  expect tab.is_visible("No two changes share anything.")
  tab.click("Builds")
  expect tab.count(css(".reading .warning")) == 0

  compare_latest(tab, "{latest}\nentry: chat")
  expect tab.texts(css(".shared tbody strong")) == ["chat"]
  expect tab.texts(css(".shared .charge")) == ["+500 B"]
  tab.click("Reverse app → chat")
  expect projection(tab) == "Projected 800 B · the same as the latest build"
}

test "the warning of a circle follows an entry point's rename, and the corrections to it" {
  tab = open_with("app-1 100", "app-2 100 -> chat\nchat 500 -> app-2")
  tab.click("Builds")
  expect tab.count(css(".reading .warning")) == 0
  split(tab, "app-2")
  tab.click("Builds")
  expect tab.has_text(css(".reading .warning"), "app-2 and chat refer to each other")
}

test "the warning of a circle follows the previous build as it's edited" {
  tab = open_with("app 100", "app 100 -> chat\nchat 500 -> app")
  tab.click("Builds")
  expect tab.count(css(".reading .warning")) == 0
  tab.type("Previous build", each("app 100\nentry: app", "watch 7", "app"))
  expect tab.has_text(css(".reading .warning"), "app and chat refer to each other")
}

test "a build can come from a file" {
  tab = open_tab("/")
  tab.click("Builds")
  tab.add_file("build.txt", "text/plain", "app 7 KB".bytes)
  tab.add_file("app.apk", "application/zip", [0x50, 0xff, 0xfe])
  tab.drop_files("Latest build", ["build.txt"])
  expect tab.value("Latest build") == "app 7 KB"
  tab.drop_files("Latest build", ["app.apk"])
  expect tab.is_visible("That file couldn't be read as text.")
    and tab.value("Latest build") == "app 7 KB"
}

test "a file goes to the side that it was opened for" {
  tab = open_tab("/")
  tab.click("Builds")
  tab.add_file("old.txt", "text/plain", "app 5 KB".bytes)
  tab.type(css(".editor:first-child input[type=file]"), "old.txt")
  expect tab.value("Previous build") == "app 5 KB"
  expect tab.value("Latest build").starts_with("# Pocket Pay 4.2")
}

test "comparing other builds keeps the corrections" {
  tab = open_with("app 1 -> map-1\nmap-1 100", "app 1 -> map-2\nmap-2 100")
  split(tab, "map-2")
  compare_latest(tab, "app 1 -> map-2\nmap-2 101")
  expect rows(tab) == ["app → map-2", "app → map-1"]
}

test "a decision lasts only as long as its change does" {
  with_both = "app 1 -> maps, chat\nmaps 500\nchat 70"
  tab = open_with("app 1", with_both)
  tab.click("Reverse app → maps")
  tab.click("Reverse app → chat")
  for latest in ["chat 70\napp 1 -> chat", with_both] { compare_latest(tab, latest) }

  expect tab.is_visible("Kept 1 earlier decision.")
  expect projection(tab) == "Projected 501 B · 70 B less than the latest build"
}

test "the page works when the browser can't save" {
  tab = open_tab("/")
  tab.set_storage_full(true)
  tab.click("Builds")
  tab.type("Previous build", "app 1")
  tab.type("Latest build", "app 1 -> maps\nmaps 500")
  tab.click("Compare")
  tab.click("Reverse app → maps")
  expect projection(tab) == "Projected 1 B · 500 B less than the latest build"
}

test "the fields follow another tab's builds, unless they've been edited" {
  (idle, busy) = (open_tab("/"), open_tab("/"))
  idle.click("Builds")
  busy.click("Builds")
  busy.type("Latest build", "half typed")
  _ = open_with("app 1", "app 2")
  expect idle.value("Latest build") == "app 2" and busy.value("Latest build") == "half typed"
}

test "a look at the example doesn't cost the developer their builds and decisions" {
  tab = open_with("app 1", "app 1 -> maps\nmaps 500")
  tab.click("Reverse app → maps")
  tab.click("Builds")
  tab.click("Fill in the example")
  tab.click("Compare")
  expect tab.is_visible(
    "Dropped 1 decision about other changes. Undo goes back to the earlier builds."
  )
  tab.click("Undo")
  tab.click("Builds")
  expect tab.value("Previous build") == "app 1"
  tab.reload()
  expect projection(tab) == "Projected 1 B · 500 B less than the latest build"
}

test "a build that's waiting for the other one outlasts a reload" {
  tab = open_tab("/")
  tab.click("paste your own builds")
  tab.type("Previous build", "app 1 MB")
  tab.reload()
  tab.click("Builds")
  expect tab.value("Previous build") == "app 1 MB" and tab.value("Latest build") == ""
}

type Mishap = reload | press(Text) | drop_file

test "whatever replaces the fields, their edits can be had back" {
  mishap = each(
    Mishap.reload,
    :press("Clear both"),
    :press("Fill in the example"),
    :press("Discard edits"),
    :drop_file,
  )
  field = each("Previous build", "Latest build")
  tab = open_with("app 1", "app 2")
  tab.click("Builds")
  tab.type(field, "half typed")
  edited = (tab.value("Previous build"), tab.value("Latest build"))
  match mishap {
    :reload => {
      tab.reload()
      tab.click("Go back to them")
    }
    :press(button) => tab.click(button)
    :drop_file => {
      tab.add_file("build.txt", "text/plain", "app 7 KB".bytes)
      tab.drop_files(field, ["build.txt"])
    }
  }

  if mishap != :reload {
    expect tab.value(field) != "half typed"
    tab.click("Put them back")
  }

  expect (tab.value("Previous build"), tab.value("Latest build")) == edited
}

test "edits that were compared or discarded don't come back with a reload" {
  tab = open_tab("/")
  tab.click("Builds")
  tab.type("Latest build", "app 1")
  tab.click(each("Compare", "Discard edits"))
  _ = open_with("app 2", "app 3")
  tab.reload()
  tab.click("Builds")
  expect tab.value("Latest build") == "app 3"
}

test "references that were read as part of a team are pointed out" {
  tab = open_tab("/")
  tab.click("Builds")
  tab.type("Latest build", "app 1 @Core => maps\nmaps 2")
  expect tab.texts(css(".reading .warning"))
    == ["The team of app was read as “Core => maps”. If it has references, put “->” before them."]
}

test "a second circle with no way in is pointed out too" {
  tab = open_tab("/")
  tab.click("Builds")
  tab.type("Latest build", "old 1 -> dead\ndead 1 -> old\napp 1 -> home\nhome 1 -> app")
  expect tab.count(css(".reading .warning")) == 2
}
