// Steps that the page tests share.
import json
import test_tabs { BrowserTab, open_tab }
import ./rules/drill { Drill }
import ./rules/site { Site }

// Opens a new drill whose first site is this one.
pub fn open_at(site: Site) -> BrowserTab {
  fresh = Drill(1)
  tab = open_tab("/")
  tab.store(
    :local,
    "waterline",
    json.encode(fresh).replace(json.encode(fresh.site), json.encode(site)),
  )
  tab.reload()
  tab
}
