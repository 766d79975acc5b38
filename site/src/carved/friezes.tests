import test_tabs
import ../looking { brightness, color, is_sandstone, open_well, row }

test "every motif stands on its ledge, with nothing carved below it" (carving: Carving) {
  for place in places(carving) {
    foot = place.center.y + place.down.y
    expect (foot - layout.ledge_of(carving)).abs() < 0.001 and place.center.y > foot
    expect place.center.x.abs() + place.across.x.abs() < layout.half_width(foot)
  }
}

test "every motif is cut off at the ledge, where its reflection will join it" (carving: Carving) {
  expect [-0.6, -0.3, 0.0].any(x => motifs.carve(carving, vec2(F32(x), 0)).cover == 1)
}

test "every carved point has water to be reflected in, clear of the stairs" (carving: Carving) {
  ledge = layout.ledge_of(carving)
  for place in places(carving) {
    for column in -40..=40 {
      for row in 0..=20 {
        (across, up) = (F32(column) / 40, F32(row) / 20)
        relief = motifs.carve(carving, vec2(across * motifs.width(carving) / 2, up))
        image = vec2(place.center.x + place.across.x * across, ledge - up * motif_height)
        expect relief.cover == 0 or masonry.shaft_distance(image) < 0
      }
    }
  }
}

// How far left and right a motif's stone reaches, in meters from the middle of the well.
fn span_of(carving: Carving, place: Quad) -> (F32, F32) {
  var left: F32 = 99, right: F32 = -99
  for column in -200..=200 {
    across = F32(column) / 200
    for row in 0..=50 {
      at = vec2(across * motifs.width(carving) / 2, F32(row) / 50)
      if motifs.carve(carving, at).cover == 0 { continue }
      x = place.center.x + place.across.x * across
      (left, right) = (min(left, x), max(right, x))
    }
  }

  (left, right)
}

// The width of the bare wall between each motif of a row and the next.
fn gaps_in(carving: Carving) -> List<F32> {
  spans = places(carving).map(place => span_of(carving, place))
  List.filled_by(spans.size - 1, index => spans[index + 1].0 - spans[index].1)
}

// Their beaks and legs are so thin that the eye joins them across any less.
test "the ten cranes have half a meter of bare wall between them" {
  gaps = gaps_in(:cranes)
  expect gaps.size == 9
  for gap in gaps { expect gap > 0.5 }
}

// That's two pixels of the whole picture on a phone. The lotuses are a garland, joined by leaves.
test "every creature on the wall is at least 20 cm from the next" {
  for gap in gaps_in(each(Carving.all.filter(carving => carving != :lotuses))) { expect gap > 0.2 }
}

// ## In the picture

test "a dry carving is bare stone, which stands out from its recess" with test_tabs {
  set_time_limit(20m)
  tab = open_well("/?seed=1", is_drawn: true)
  (fan, recess) = (color(tab, 0.0, 13.35), color(tab, 1.75, 14.2))
  expect is_sandstone(fan) and brightness(fan) > brightness(recess) + 40
}
