import ./samples { band }

fn dragged(held: Band?, from: Spot, to: Spot) -> Band {
  Drag { ..start_drag(held, from), to }.band(4)
}

test "a click centers a band, and a drag draws one either way" {
  expect dragged(none, 20, 20) == band(18, 21)
  expect dragged(none, 20, 27) == band(20, 27) and dragged(none, 27, 20) == band(20, 27)
  expect dragged(none, 20, 21) == band(20, 23) and dragged(none, 20, 19) == band(17, 20)
}

test "an end stretches the band, and pushes it along once it's as narrow as it may be" {
  expect dragged(band(20, 27), 19, 15) == band(16, 27)
  expect dragged(band(20, 27), 20, 30) == band(30, 33)
  expect dragged(band(20, 27), 27, 25) == band(20, 25)
  expect dragged(band(20, 27), 28, 0) == band(0, 3)
}

test "the middle slides the band as far as the end of the bank" {
  expect dragged(band(20, 27), 23, 25) == band(22, 29)
  expect dragged(band(20, 27), 23, 59) == band(52, 59)
  expect dragged(band(19, 21), 20, 0) == band(0, 3)
}

test "the keys can make any band that a drag can" (from: Spot, to: Spot, least: Width) {
  wanted = Drag { ..start_drag(none, from), to }.band(least)
  var made = centered(spot_count / 2, least)
  for _ in least..wanted.width() { made = nudged(made, :wider, least) }
  way: Nudge = if wanted.first < made.first { :riverward } else { :inland }
  for _ in 0..(wanted.first - made.first).abs() { made = nudged(made, way, least) }
  expect made == wanted
}

test "no gesture runs off the bank" (held: Band, from: Spot, to: Spot, least: Width, nudge: Nudge) {
  drawn = Drag { ..start_drag(held, from), to }.band(least)
  expect nudged(drawn, nudge, least).width() >= least
}
