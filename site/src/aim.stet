// Chooses where to strike, for a visitor who presses the button or has only a keyboard.
import shading { Vec2, exp, vec2 }
import ./layout
import ./slab { Slab }
import ./solver

// A sample of the cells is enough to tell where the charge is.
const sample_stride = 11

// The place on an edge that has the most charge within reach. The bottom wins a tie, since a tree
// looks best standing up.
pub fn best_edge(slab: Slab) -> Vec2 {
  size = layout.size_of(slab.grid)
  var places = List<Vec2>()
  for k in [4, 3, 5, 2, 6, 1, 7] {
    share = F32(k) / 8
    places.extend([vec2(share, 1), vec2(0, share), vec2(1, share), vec2(share, 0)])
  }

  (places.min_by(place => -pull_at(slab, place * size)) else vec2(0.5, 1)) * size
}

fn pull_at(slab: Slab, place: Vec2) -> F32 {
  var pull: F32 = 0
  for cell in 0..slab.grid.size() by sample_stride {
    distance = (layout.center_of(slab.grid, cell) - place).length()
    pull += F32(slab.charge[cell]) * exp(-distance / F32(solver.reach))
  }

  pull
}
