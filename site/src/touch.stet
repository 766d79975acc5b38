// What a tap lands on.
import shading { Vec2, vec2 }
import ./layout { frieze_height, ground, horizon, ledge_of }
import ./rules/carvings { Carving }
import ./scenery/masonry
import ./scenery/pavilions

pub type Target = sky | land | deep_earth | water | carving(Carving) | bare_stone

pub fn target_at(at: Vec2, level: F32) -> Target {
  // The middle pavilion's outer pillars stand 2.7 m from the middle of the well, and the others' at
  // 13.5 and 15.3 m. Nothing is drawn over 1.1 m beyond them, so 1.2 m is clear, which makes 3.9,
  // 12.3 and 16.5. They're written out so that a slip in pavilions.stet can't move the claim too.
  spec across = at.x.abs()
  spec is_clear_of_pavilions = at.y < ground or 3.9 < across < 12.3 or across > 16.5

  // Nothing more than a meter below the ground is planted. The earth above that always is, and so
  // are the fields that are clear of the pavilions' eaves.
  claim if at.y < 25.1 { result != :land }
  claim if 25.1 <= at.y <= horizon and masonry.footing_distance(at) > 0 and is_clear_of_pavilions {
    result == :land
  }

  // A touch between a pavilion's pillars, up to its roof, does nothing.
  claim if ground <= at.y <= 28.3 and (across < 2.69 or 13.51 < across < 15.29) {
    result == :bare_stone
  }

  if pavilions.covers(at) { return :bare_stone }
  if at.y > horizon { return :sky }
  if masonry.footing_distance(at) > 0 {
    return if at.y < ground - 1 { :deep_earth } else { :land }
  }

  if masonry.shaft_distance(at) > 0 { return :bare_stone }
  if at.y < level { return :water }
  touched = Carving.all.first_where(carving => 0 <= at.y - ledge_of(carving) <= frieze_height)
  if touched is some(carving) { :carving(carving) } else { :bare_stone }
}

expect target_at(vec2(0, 35), 10) == :sky
expect target_at(each(vec2(7, 28), vec2(30, 25.5)), 10) == :land
expect target_at(each(vec2(30, 20), vec2(25, 3), vec2(0, -1.8)), 10) == :deep_earth
expect target_at(vec2(0, 14), 10) == :carving(:lotuses) and target_at(vec2(0, 14), 15) == :water
expect target_at(each(vec2(0, 16), vec2(15, 14)), 10) == :bare_stone
