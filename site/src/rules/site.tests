import ./samples { band, flood_site }

test "any band that lives and is wide enough is accepted, and not just the site's own answer" {
  expect flood_site().accepts([band(20, 25), band(25, 30), band(38, 40)])
  expect not flood_site().accepts([band(20, 22), band(25, 30), band(38, 40)])
  expect not flood_site().accepts([band(20, 25), band(25, 30), band(38, 41)])
}

test "a saved site whose answer doesn't work is refused" {
  saved = json.encode(flood_site())
  expect json.try_decode<Site>(saved) == flood_site()
  expect json.try_decode<Site>(saved.replace("snipebell", "mudspade")) is none
}
