// What a repairer does on the page, for the page tests to share.
import test_tabs { BrowserTab, open_tab }

// The watch has the everyday limits: −5.0 to +10.0, 220°, 30 seconds and five positions.
pub fn open_new_watch(name: Str = "Seamaster") -> BrowserTab {
  tab = open_tab("/")
  tab.click("Time a watch")
  tab.type("Name or ticket number", name)
  tab.click("Put it on the bench")
  tab
}
