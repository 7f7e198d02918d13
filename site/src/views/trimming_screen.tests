// The figures that these tests expect were added up by hand from the listings in example/.
import test_tabs { BrowserTab, css, open_tab }
import ../page_helpers { open_with, projected, teams }

with test_tabs

fn show_lists_after(tab: BrowserTab, reversals: [Str]) {
  for title in reversals { tab.click("Reverse {title}") }
  tab.click("Trimming lists")
}

test "there's nothing to trim until something is reversed" {
  tab = open_tab("/")
  tab.click("Accept translations")
  tab.click("Trimming lists")
  expect tab.is_visible("Nothing to trim yet")
  tab.click("Review the changes")
  expect tab.is_visible("What pulls in what")
}

test "each team gets its own work, and shared savings are counted once" {
  tab = open_tab("/")
  show_lists_after(tab, [
    "payments → card-scan",
    "sign-up → selfie-check",
    "translations",
    "okhttp-4.12",
  ])
  expect tab.texts(css(".cards h2")) == ["Identity", "Payments", "Platform", "Jointly"]
  expect tab.texts(css(".cards .amount"))
    == ["Saves 1.03 MB", "Saves 723 KB", "Saves 396 KB", "Saves 1.71 MB"]
  expect tab.texts(css(".cards .figure"))
    == ["−1.03 MB", "−723 KB", "−382 KB", "−14 KB", "−1.71 MB"]
  expect tab.texts(css(".totals")) == [
    "Together they take the app from 20,051,782 B to 16,195,378 B. 6 changes are still undecided.",
  ]

  tab.click("Copy for Payments")
  expect tab.copied() == """
    ## Payments

    - [ ] Remove the reference from payments to card-scan (−722,972 B). Drops card-scan and digits-model. Together with sign-up → selfie-check, it drops vision-core and gpu-kernels.

    """
}

test "a reversal that saves nothing says why" {
  tab = open_tab("/")
  show_lists_after(tab, ["rewards → video-player from here", "payments → pdf-writer"])
  expect tab.texts(css(".team li small")) == [
    "video-player stays, through app → help → live-chat → video-player.",
    "pdf-writer is in the latest build already.",
  ]
  tab.click("Changes")
  show_lists_after(tab, ["home → rewards"])
  expect tab.texts(css(".team li small"))[1] == "Not needed, since rewards leaves anyway."
}

test "a restored reference says that it's needed when the cuts alone would drop its target" {
  tab = open_with("app 100 -> pay\npay 500", "app 100 -> shell\nshell 10 -> pay\npay 500")
  show_lists_after(tab, ["app → pay"])
  expect tab.texts(css(".team li small")) == ["pay is in the latest build already."]

  tab.click("Changes")
  show_lists_after(tab, ["app → shell"])
  expect projected(tab) == "600 B"
  expect tab.texts(css(".team li small")) == ["Drops shell.", "Needed to keep pay in the app."]
  tab.click("Copy for No team")
  expect tab.copied() == """
    ## No team

    - [ ] Remove the reference from app to shell (−10 B). Drops shell.
    - [ ] Restore the reference from app to pay (0 B). Needed to keep pay in the app.

    """
}

test "the download has every list" {
  tab = open_with(
    "app 1 @Core -> pay, ads\npay 20 @Pay\nads 300",
    "app 1 @Core -> pay, maps\npay 25 @Pay -> maps\nmaps 4000\nstray 50000",
  )
  show_lists_after(tab, ["app → maps", "pay → maps", "pay", "app → ads", "the build → stray"])
  tab.click("Download")
  [file] = tab.downloads() else panic("there's one download")
  tab.click("Copy all")
  expect tab.copied() == file.text()
  expect file.name == "trimming-lists.md"
  expect file.text() == """
    # Trimming lists

    The latest build is 54,026 B. With all of this done it's 321 B. Fits, with 16.00 MB to spare.

    ## No team

    - [ ] Stop packaging stray (−50,000 B). Drops stray.

    ## Pay

    - [ ] Take pay back to its previous size (−5 B). From 25 B to 20 B.
    - [ ] Remove the reference from pay to maps (0 B). Together with app → maps, it drops maps.

    ## Core

    - [ ] Remove the reference from app to maps (0 B). Together with pay → maps, it drops maps.
    - [ ] Restore the reference from app to ads (+300 B). Brings back ads.

    ## Jointly

    - Core and Pay (−4,000 B). Drops maps.

    """
}

test "work on a component that has moved goes to its new team" {
  tab = open_with(
    "app 1 @Core -> pay\npay 20 @Cards",
    "app 1 -> pay\npay 25 @Wallet -> maps\nmaps 400",
  )
  show_lists_after(tab, ["pay → maps", "pay"])
  expect tab.texts(css(".cards h2")) == ["Wallet"]
  expect tab.texts(css(".cards .amount")) == ["Saves 405 B"]
}

test "team names that differ only in case are one team" {
  tab = open_with("app 100 @core -> db\ndb 10 @core", "app 200 @Core -> db\ndb 20 @core")
  expect teams(tab) == ["Core", "Core"]
  show_lists_after(tab, ["app", "db"])
  expect tab.texts(css(".cards h2")) == ["Core"]
  expect tab.texts(css(".cards .amount")) == ["Saves 110 B"]
}

test "what two restored references share is brought back, and not dropped" {
  tab = open_with("app 1 @Core -> pay, zip\npay 20 @Pay -> zip\nzip 300", "app 1 -> pay\npay 20")
  tab.click("Reverse app → zip")
  tab.click("Reverse pay → zip")
  expect tab.texts(css(".changes .saving small")) == ["adds 300 B jointly", "adds 300 B jointly"]
  tab.click("Trimming lists")
  expect tab.texts(css(".cards h2")) == ["Core", "Pay", "Jointly"]
  expect tab.texts(css(".cards li small")) == [
    "Together with pay → zip, it brings back zip.",
    "Together with app → zip, it brings back zip.",
    "Brings back zip.",
  ]
  expect tab.texts(css(".cards .amount")) == ["Saves nothing", "Saves nothing", "Adds 300 B"]
}

test "a reversal with a part in two joint savings shows both, and each team is named once" {
  tab = open_with(
    "app 1 @Core -> home, pay\nhome 2 @Core\npay 4 @Pay",
    """
      app 1 @Core -> home, pay, maps
      home 2 @Core -> maps, fonts
      pay 4 @Pay -> scan
      scan 8 -> maps, fonts
      maps 500
      fonts 70
      """,
  )
  expect tab.texts(css(".inspector h2")) == ["pay → scan"]
  expect tab.texts(css(".baggage h3 span")) == ["570 B"]
  expect tab.texts(css(".baggage .name small"))
    == ["with app → maps and home → maps", "with home → fonts"]

  for title in ["app → maps", "home → maps", "home → fonts", "pay → scan"] {
    tab.click("Reverse {title}")
  }

  expect tab.texts(css(".changes .saving small"))
    == ["saves 570 B jointly", "saves 500 B jointly", "saves 500 B jointly", "saves 70 B jointly"]
  tab.click("Trimming lists")
  expect tab.texts(css(".joint .amount")) == ["Saves 570 B"]
  expect tab.texts(css(".joint li strong")) == ["Core and Pay", "Core and Pay"]
  expect tab.texts(css(".joint li small")) == ["Drops maps.", "Drops fonts."]
  expect tab.texts(css(".team li small"))[0]
    == "Drops scan. Together with app → maps and home → maps, it drops maps. Together with home → fonts, it drops fonts."
}

test "a list that can't name all that it drops names the largest" {
  libraries = List.filled_by(12, n => "feed -> lib{n + 1}\nlib{n + 1} {10 * (n + 1)}")
  tab = open_with("app 100", "app 100 -> feed\nfeed 1\n{libraries.join("\n")}")
  tab.click("Reverse app → feed")
  tab.click("Trimming lists")
  tab.click("Download")
  expect tab.downloads()[0]
    .text()
    .contains("(−781 B). Drops lib12, lib11, lib10, lib9, lib8, lib7, lib6 and 6 more.")
}

test "an accepted change isn't counted as undecided" {
  tab = open_with("app 1", "app 1 -> maps, chat, ads\nmaps 500\nchat 70\nads 9")
  tab.click("Reverse app → maps")
  tab.click("Accept app → chat")
  tab.click("Trimming lists")
  expect tab.has_text(css(".totals"), "1 change is still undecided.")
}
