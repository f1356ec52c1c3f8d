// What there is to see and hear of a slab at one moment.
import ./figure { Figure }
import ./slab { Slab }

pub type Revision = present(Int) | past(moment: Size)

// There's a figure for each of the slab's trees. Two scenes of one slab that have the same
// `revision` have the same paint, and a figure that's cold in both looks the same in both.
pub data Scene {
  slab: read Slab,
  figures: [Frozen<Figure>],
  potential: [F32],
  time: F64,
  revision: Revision,
}

// How fierce the strike is, from 0 to 1. Even one that has found no charge yet has a little power.
pub fn Scene.power(self) -> F32 {
  if @slab.live.channels.is_empty() { return 0 }
  figure = @figures[@figures.size - 1]
  min(0.15 + (figure.roots.map(root => figure.segments[root.id].power()).max() else 0), 1)
}
