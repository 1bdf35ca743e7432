import ./samples { sample_layout }

// In the sample, a cage ties B to E.
test "a region hangs together by unread belts, and no cage crosses it" {
  belts = sample_layout().belts
  unread = [belts[0], belts[1], belts[3], belts[4]]
  scene = piece_with(0, unread)
  expect scene.parts() == [0, 1, 3, 4]
  expect regions_in(scene, unread, [belts[3]]).map(region => region.parts())
    == [[0], [3], [0, 3], [1, 4], [0, 1, 4], [0, 1, 3, 4]]
}
