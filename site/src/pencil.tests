import test_tabs { BrowserTab, css }
import ./driver { draw, open_at, placements, point_at_spot, x_of }
import ./rules/samples { flood_site, hollow_site }

with test_tabs

test "a drag plants the chosen species, and the band outlasts a reload" {
  tab = open_at(flood_site())
  tab.click("Ferry Sedge")
  draw(tab, 20, 27)
  expect tab.count(css(".slot-1 .plant")) == 8
  expect tab.texts(css(".planting .species-name")) == ["Ferry Sedge"]
  expect tab.attribute(css(".chart .straightedge"), "y") == "230.5"
  expect tab.attribute(css(".chart .straightedge"), "height") == "31.5"
  tab.reload()
  expect placements(tab) == ["No band yet", "10–14 m, ground at 60–81 cm", "No band yet"]
}

test "plants stand on the ground with roots to scale, and their band lines up with the tape" {
  tab = open_at(flood_site())
  draw(tab, 20, 29)
  expect tab.attribute(css(".plant:first-child"), "transform") == "translate(282 262)"

  // The root is two curves, which together go down 45 cm, or 67.5 units.
  roots = tab.attribute(css(".plant:first-child .roots"), "d") else ""
  expect roots.starts_with("M0 0 q2 16.875 0 33.75 t0 33.75 ")
  expect tab.count(css(`.band[x="276"][width="120"]`)) == 1
  expect tab.texts(css(`.section > text[x="280"]`)) == ["10 m"]
}

test "a band across a hollow reports its floor, and not just its ends" {
  tab = open_at(hollow_site())
  draw(tab, 32, 48)
  expect tab.texts(css(".ground-label")) == ["ground at 70–144 cm"]
}

test "a press in a lane chooses that lane's plant" {
  tab = open_at(flood_site())
  tab.point_at(css("#section"), x_of(38), 406.0)
  tab.pointer_down()
  tab.pointer_up()
  expect placements(tab) == ["No band yet", "No band yet", "18.5–20 m, ground at 111–117 cm"]
}

test "the keys and the buttons can place a band without a pointer" {
  tab = open_at(flood_site())
  for key in ["left", "left", "up", "up", "down"] { tab.press_in(css("#section"), key) }
  expect placements(tab)[0] == "13.5–16 m, ground at 81–93 cm"
  for label in ["Inland", "Inland", "Toward the river", "Narrower", "Narrower"] { tab.click(label) }
  expect placements(tab)[0] == "14–16 m, ground at 84–93 cm"
}

test "an arrow key with Ctrl or Alt held moves no band" {
  tab = open_at(flood_site())
  tab.click("Wider")
  for key in ["ctrl+right", "alt+up"] {
    tab.press_in(css("#section"), key)
    expect placements(tab)[0] == "14–16 m, ground at 84–93 cm"
  }

  tab.press_in(css("#section"), "right")
  expect placements(tab)[0] == "14.5–16.5 m, ground at 87–96 cm"
}

test "Escape drops a stroke, and keeps the band that was there" {
  tab = open_at(flood_site())
  draw(tab, 20, 25)
  point_at_spot(tab, 40)
  tab.pointer_down()
  point_at_spot(tab, 50)
  expect placements(tab)[0] == "20–25.5 m, ground at 120–150 cm"
  tab.press("escape")
  tab.pointer_up()
  expect placements(tab)[0] == "10–13 m, ground at 60–75 cm"
}

test "an interrupted touch plants nothing, and a second finger doesn't take over" {
  tab = open_at(flood_site())
  section = css("#section")
  tab.finger_down(section, x_of(20), 200.0)
  tab.finger_move(section, x_of(30), 200.0)
  tab.cancel_touch()
  expect placements(tab)[0] == "No band yet"

  tab.finger_down(section, x_of(20), 200.0)
  tab.finger_move(section, x_of(30), 200.0)
  tab.finger_down(section, x_of(50), 406.0, finger: 2)
  tab.finger_up(finger: 2)
  tab.finger_up()
  expect placements(tab) == ["10–15.5 m, ground at 60–90 cm", "No band yet", "No band yet"]
}
