import test_tabs { css, open_tab }
import ./driver { open_at }
import ./rules/samples { flood_site, hollow_site }

with test_tabs

test "a first visit has a site, with three plants that are labeled as practice species" {
  tab = open_tab("/")
  expect tab.has_text(css(".sheet h2"), "Site 1")
  expect tab.texts(css(".plant-card .eyebrow")) == ["Practice species"; 3]
}

test "a card gives the tolerances that its plant is marked by" {
  tab = open_at(flood_site())
  expect tab.texts(css(".plant-card h3")) == ["Pewter Rush", "Ferry Sedge", "Snipebell"]
  expect tab.texts(css(".plant-card.slot-2 dd"))
    == ["4 weeks in a row", "10 weeks in a row", "60 cm down", "1.5 m or wider"]
}

// A height of h cm is at y = 352 - 1.5 h. From x = 36, a week is 13 wide and a spot is 12.
test "the record and the bank are drawn on one gauge" {
  tab = open_at(hollow_site())
  river = tab.attribute(css(".river.record"), "d") else ""
  pond = tab.attribute(css(".pond.record"), "d") else ""
  surface = tab.attribute(css(".surface"), "d") else ""
  expect river.starts_with("M36 262 V262 H49 V262 H62 V187 H75")
  expect river.contains("V262 H231 V142 H244 V262 H257")
  expect pond.contains("V209.5 H231 V142 H244 V217 H257")
  expect surface.contains("L282 262 ") and surface.contains("L438 203.5 L450 247 ")
  expect tab.attribute(css(".average.record"), "d") == "M36 247 H426"
  expect tab.texts(css(".legend text")) == ["River", "River’s average, 70 cm", "Hollow"]
}
