test "stepping from group to group finds the places that the tables do" {
  layout = Layout { width: each(1..=63) }
  var place = Place {}
  for group in 0..groups_per_segment {
    expect place == Place.of_group(layout, group)
    place.advance(layout)
  }
}
