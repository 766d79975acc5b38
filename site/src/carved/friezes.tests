test "every motif stands on its ledge, with nothing carved below it" (carving: Carving) {
  for place in places(carving) {
    foot = place.center.y + place.down.y
    expect (foot - layout.ledge_of(carving)).abs() < 0.001 and place.center.y > foot
    expect place.center.x.abs() + place.across.x.abs() < layout.half_width(foot)
  }
}

test "every motif is cut off at the ledge, where its reflection will join it" (carving: Carving) {
  expect [-0.6, -0.3, 0.0].any(x => motifs.carve(carving, vec2(F32(x), 0)).cover == 1)
}
