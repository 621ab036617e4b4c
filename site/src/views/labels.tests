import ../rules/samples { hollow_site }

test "names stay in the drawing and off each other" (
  first: Band,
  second: Band,
  third: Band,
  layout: Layout,
) {
  labels = place_labels(hollow_site(), [first, second, third], layout)
  for label in labels {
    expect margin <= label.x - label.half_width and label.x + label.half_width <= section_width
    expect label.y >= line_height * layout.name_scale
    expect labels.count(other => overlap(label, other)) == 1
  }
}
