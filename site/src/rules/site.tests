import ./samples { band, dipped_site, even_bank, flood_site, with_sedge_to_fill }

test "any band that lives and is wide enough is accepted, and not just the site's own answer" {
  expect flood_site().accepts([band(20, 25), band(25, 30), band(38, 40)])
  expect not flood_site().accepts([band(20, 22), band(25, 30), band(38, 40)])
  expect not flood_site().accepts([band(20, 25), band(25, 30), band(38, 41)])
}

test "a saved site whose answer doesn't work is refused" {
  saved = json.encode(flood_site())
  expect json.try_decode<Site>(saved) == flood_site()
  expect json.try_decode<Site>(saved.replace("snipebell", "mudspade")) is none
}

test "just four bands fill the widest ground, and all of a narrower stretch isn't one" {
  site = with_sedge_to_fill(each(flood_site(), dipped_site()))
  var accepted = List<Band>()
  for first in 0..spot_count {
    for last in first..spot_count {
      if site.accepts([band(21, 24), band(first, last), band(37, 39)]) {
        accepted.push(band(first, last))
      }
    }
  }

  expect accepted == [band(20, 29), band(20, 30), band(21, 29), band(21, 30)]
}

test "ground is only left bare by a band that lives" {
  sedge = Order.to_fill(:ferry_sedge)
  expect sedge.ground_left_bare(even_bank(), band(20, 28)) == band(20, 30)
  expect sedge.ground_left_bare(even_bank(), each(band(19, 28), band(21, 29))) is none
}

// The sedge lives on two terraces with these numbers of spots, and nowhere else.
fn can_ask_to_fill(near: Size, far: Size) -> Bool {
  var bank = even_bank()
  for spot in 0..spot_count {
    bank.ground[spot] = if spot < near or spot >= spot_count - far { 66 } else { 180 }
  }

  Site.of("Terraces", bank, [Order.to_fill(:ferry_sedge); 3]) is not none
}

test can_ask_to_fill {
  0, 0 => false
  5, 0 => false
  6, 0 => true
  6, 4 => true
  6, 5 => false
  6, 6 => false
  6, 7 => false
  6, 8 => true
}
