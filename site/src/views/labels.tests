import ../rules/samples { hollow_site }

test "names stay in the drawing and off each other" (first: Band, second: Band, third: Band) {
  labels = place_labels(hollow_site(), [first, second, third])
  for label in labels {
    expect margin <= label.x - label.half_width and label.x + label.half_width <= section_width
    expect label.y >= line_height
    expect labels.count(other => overlap(label, other)) == 1
  }
}
