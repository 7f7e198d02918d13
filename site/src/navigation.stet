// Which screen is showing.

pub table Screen | label: Str {
  builds         | "Builds"
  renames        | "Renames"
  changes        | "Changes"
  trimming       | "Trimming lists"
}

pub var screen = Screen.changes

pub fn show(next: Screen) {
  @screen = next
  Window.scroll_to("top")
}
