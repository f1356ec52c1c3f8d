import shading { vec2 }
import ./eraser { covered_slab, expect_wiped_along }

// Its ring has a radius of 5.1.
const test_eraser = Brush { paint: none, radius: 6 }

// The eraser moves by up to 4 cells each way, or five times as far if it's quick, and then rests.
data Move { across: u8, down: u8, is_quick: Bool, rest: u8 }
type Moves = List<Move> where it.size <= 6

test "however an eraser wanders, races and rests, it wipes just its path, unless it's a tap" (
  moves: Moves,
) {
  set_time_limit(2m)
  var slab = covered_slab(), path: List<Vec2> = [vec2(20, 14)]
  var touch = Touch(test_eraser, path[0]), has_wiped = false
  for move in moves {
    way = vec2(F32(move.across), F32(move.down)) / 32 - 4
    path.push(touch.at + way * (if move.is_quick { 5 } else { 1 }))
    if touch.move_to(edit slab, path[path.size - 1]) { has_wiped = true }
    for _ in 0..move.rest % 32 {
      if touch.step(edit slab) { has_wiped = true }
    }
  }

  if touch.is_painting {
    expect_wiped_along(slab, path, 5.1)
  } else {
    expect slab == covered_slab()
  }

  expect has_wiped == touch.is_painting
}

test "an eraser that wobbles before it sets off wipes the way that it really went" {
  var slab = covered_slab()
  path: List<Vec2> = [vec2(10, 14), vec2(10, 11), vec2(7, 14), vec2(10, 17), vec2(33, 17)]
  var touch = Touch(test_eraser, path[0])
  for at in path[1..] {
    expect slab == covered_slab()
    touch.move_to(edit slab, at)
  }

  expect_wiped_along(slab, path, 5.1)
}

test "an eraser that's held still wipes under its ring after a moment" {
  var slab = covered_slab(), touch = Touch(test_eraser, vec2(20, 14))
  for _ in 0..20 { touch.step(edit slab) }
  expect slab == covered_slab()
  for _ in 0..10 { touch.step(edit slab) }
  expect_wiped_along(slab, [touch.at, touch.at], 5.1)
}
