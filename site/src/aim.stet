// Chooses where to strike, for a visitor who presses the button.
import shading { Vec2, exp, vec2 }
import ./grid { Step }
import ./layout
import ./slab { Slab }
import ./solver
import ./ways

// The charge of up to this many cells in a row is weighed as one clump.
const clump_width = 8

// How far along each edge the evenly spaced places are.
const eighths_from_the_middle_out = [4, 3, 5, 2, 6, 1, 7]

// Walls divide the slab into bays, and a strike usually stays in its own. `bay` is none in a wall.
data Clump { at: Vec2, cell: Size, charge: F32, bay: Size? }

// How hard a place is pulled by the charge in its own bay and by all of it, going by straight
// lines. `round_walls` is the first of those again once the ways round the walls are measured.
data Choice { place: Vec2, in_bay: F32, in_all: F32, round_walls: F32? = none }

// Going round walls can only weaken a pull, so this is the most that it could turn out to be.
fn Choice.best_case(self) -> F32 { @round_walls else @in_bay }

// The place on an edge that has the most charge within reach, going round the walls. If all the
// charge is walled in, it's the one that has the most beyond the wall. A tie goes to the first of
// `places_to_try`.
pub fn best_edge(slab: Slab) -> Vec2 {
  bays = bays_of(slab)
  clumps = clumps_of(slab, bays)
  var choices = places_to_try(slab).map(place => {
    straight_pulls(place, bays[layout.cell_to_ground(slab.grid, place)], clumps)
  })

  // Finding the ways round is slow, so it's done for the leader alone, until one keeps its lead.
  has_walls = slab.toughness.any(amount => amount > 0)
  numbers = List.filled_by(choices.size, k => k)
  loop {
    leader = numbers.min_by(k => (-choices[k].best_case(), -choices[k].in_all))
      else panic("every slab has places to try")
    edit choice = choices[leader]
    if choice.round_walls is not none or choice.in_bay == 0 or not has_walls { return choice.place }
    choice.round_walls = pull_round_walls(choice.place, slab, clumps)
  }
}

// Places that are evenly spaced, and then the middle of each stretch of edge between two walls.
// Their order settles ties. It works outward from the middles of the edges, and takes the bottom
// edge first each time, since a tree looks best standing up.
fn places_to_try(slab: Slab) -> List<Vec2> {
  (grid, size) = (slab.grid, layout.size_of(slab.grid))
  var places = List<Vec2>()
  for eighths in eighths_from_the_middle_out {
    share = F32(eighths) / 8
    (bottom, left, right, top) = (vec2(share, 1), vec2(0, share), vec2(1, share), vec2(share, 0))
    for place in [bottom, left, right, top] { places.push(place * size) }
  }

  for (row, y) in [(grid.rows - 1, size.y), (0, F32(0))] {
    edge = slab.toughness[row * grid.columns..][..grid.columns]
    for x in middles_of_gaps(edge) { places.push(vec2(x, y)) }
  }

  for (column, x) in [(0, F32(0)), (grid.columns - 1, size.x)] {
    edge = List.filled_by(grid.rows, row => slab.toughness[row * grid.columns + column])
    for y in middles_of_gaps(edge) { places.push(vec2(x, y)) }
  }

  places
}

fn middles_of_gaps(toughness: [u8]) -> List<F32> {
  var middles = List<F32>(), start = 0
  for end in 0..=toughness.size {
    if end < toughness.size and toughness[end] == 0 { continue }
    if end > start { middles.push(F32(start + end) / 2) }
    start = end + 1
  }

  middles
}

// The bay that each cell is in, which is named by its first cell.
fn bays_of(slab: Slab) -> List<Size?> {
  var bays = List<Size?>.filled(slab.grid.size(), none), waiting = List<Size>()
  for first in 0..bays.size {
    waiting.push(first)
    while waiting.pop() is some(cell) {
      if slab.toughness[cell] > 0 or bays[cell] is not none { continue }
      bays[cell] = first
      for step in [Step.east, Step.south, Step.west, Step.north] {
        waiting.push(slab.grid.neighbor(cell, step) else continue)
      }
    }
  }

  bays
}

// A clump ends at every eighth column, at the end of its row, and where its bay does.
fn clumps_of(slab: Slab, bays: [Size?]) -> List<Clump> {
  var clumps = List<Clump>(), charge: F32 = 0, moment = Vec2.zero()
  for cell, amount in slab.charge {
    charge += F32(amount)
    moment += layout.center_of(slab.grid, cell) * F32(amount)
    column = slab.grid.column_of(cell)
    ends_row = column + 1 == slab.grid.columns
    is_last = ends_row or (column + 1) % clump_width == 0 or bays[cell + 1] != bays[cell]
    if is_last and charge > 0 {
      at = moment / charge
      middle = cell - column + at.x.to_int_clamped()
      clumps.push(Clump { at, cell: middle, charge, bay: bays[cell] })
      (charge, moment) = (0, Vec2.zero())
    }
  }

  clumps
}

fn Clump.pull(self, distance: F32) -> F32 { @charge * exp(-distance / F32(solver.reach)) }

fn straight_pulls(place: Vec2, bay: Size?, clumps: [Clump]) -> Choice {
  var in_bay: F32 = 0, in_all: F32 = 0
  for clump in clumps {
    pull = clump.pull((clump.at - place).length())
    if bay is not none and clump.bay == bay { in_bay += pull }
    in_all += pull
  }

  Choice { place, in_bay, in_all }
}

// The ways run between the centers of cells, so only what they add to that line is counted. Charge
// that's in plain sight then pulls just as it does in a slab with no walls.
fn pull_round_walls(place: Vec2, slab: Slab, clumps: [Clump]) -> F32 {
  nail = layout.cell_to_ground(slab.grid, place)
  lengths = ways.lengths_from(slab.grid, slab.toughness, nail)
  var pull: F32 = 0
  for clump in clumps {
    line = layout.center_of(slab.grid, clump.cell) - layout.center_of(slab.grid, nail)
    detour = max(F32(lengths[clump.cell]) - line.length(), 0)
    pull += clump.pull((clump.at - place).length() + detour)
  }

  pull
}
