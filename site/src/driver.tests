// Steps that the page tests share.
import json
import test_tabs { BrowserTab, css, open_tab }
import ./rules/drill { Drill }
import ./rules/site { Site }

// Opens a new drill whose first site is this one.
pub fn open_at(site: Site) -> BrowserTab {
  fresh = Drill(1)
  tab = open_tab("/")
  tab.store(
    :local,
    "waterline",
    json.encode(fresh).replace(json.encode(fresh.site), json.encode(site)),
  )
  tab.reload()
  tab
}

pub fn x_of(spot: Int) -> F64 { 42.0 + 12.0 * F64(spot) }

pub fn point_at_spot(tab: BrowserTab, spot: Int) {
  tab.point_at(css("#section"), x_of(spot), 200.0)
}

pub fn draw(tab: BrowserTab, from: Int, to: Int) {
  point_at_spot(tab, from)
  tab.pointer_down()
  point_at_spot(tab, to)
  tab.pointer_up()
}
