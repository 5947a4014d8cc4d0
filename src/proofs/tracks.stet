// Why a bridge or a ferry never reaches further than 0.64 miles.
part of tracks

// The furthest that the water can be is two and a half steps one way, and half a step the other.
proof fn rounding_adds_little(place: Point, water: ExactPoint) {
  claim if reaches(place, water) { is_within(place, water, 64) }

  (steps_east, steps_north) = (water.rounded.x - place.x, water.rounded.y - place.y)
  if steps_east * steps_east + steps_north * steps_north <= 4 {
    within_half_a_step(water.x - place.x * water.scale, steps_east, water.scale)
    within_half_a_step(water.y - place.y * water.scale, steps_north, water.scale)
  }
}

proof fn within_half_a_step(gap: Int, steps: Int, scale: Int) {
  require -2 <= steps <= 2, 2 * (steps * scale - gap).abs() <= scale
  claim if steps == 0 { 4 * (gap * gap) <= scale * scale }
  claim if steps.abs() == 1 { 4 * (gap * gap) <= 9 * (scale * scale) }
  claim 4 * (gap * gap) <= 25 * (scale * scale)
}
