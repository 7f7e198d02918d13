// Steps that several of the page's tests take.
import test_tabs { BrowserTab, open_tab }

pub fn open_with(previous: Str, latest: Str) -> BrowserTab {
  tab = open_tab("/")
  tab.click("Builds")
  tab.type("Previous build", previous)
  tab.type("Latest build", latest)
  tab.click("Compare")
  tab
}
