import ../weather { Weather }

// The heights at which friends can be seen, in tenths of a meter.
fn seats(level: F32) -> List<Int> {
  sitting(Scene { time: 0, pixel: 0.1, level, years: 0, weather: Weather {} })
    .filter(friend => friend.opacity > 0)
    .map(friend => (friend.feet.y * 10).round().to_int_clamped(0, 999))
}

expect seats(2.4) == [41, 41, 77, 77, 113, 113, 149, 149, 185, 185, 221, 221]
expect seats(14.7) == [185, 185, 221, 221]
expect seats(each(F32(21.9), 24)).is_empty()
