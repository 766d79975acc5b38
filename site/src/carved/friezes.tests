test "every motif stands on its ledge, with nothing carved below it" (carving: Carving) {
  for place in places(carving) {
    foot = place.center.y + place.down.y
    expect (foot - layout.ledge_of(carving)).abs() < 0.001 and place.center.y > foot
    expect place.center.x.abs() + place.across.x.abs() < layout.half_width(foot)
  }
}

test "every motif is cut off at the ledge, where its reflection will join it" (carving: Carving) {
  expect [-0.6, -0.3, 0.0].any(x => motifs.carve(carving, vec2(F32(x), 0)).cover == 1)
}

test "every carved point has water to be reflected in, clear of the stairs" (carving: Carving) {
  ledge = layout.ledge_of(carving)
  for place in places(carving) {
    for column in -40..=40 {
      for row in 0..=20 {
        (across, up) = (F32(column) / 40, F32(row) / 20)
        relief = motifs.carve(carving, vec2(across * motifs.width(carving) / 2, up))
        image = vec2(place.center.x + place.across.x * across, ledge - up * motif_height)
        expect relief.cover == 0 or masonry.shaft_distance(image) < 0
      }
    }
  }
}
