// Puts figures' segments on the GPU, and keeps those that have stopped changing there.
import gpu
import ./figure { Figure, Segment }

// `cold` has the segments of the figures that have stopped changing, which are always the first
// ones.
pub type FigureCache { cold: List<gpu.Buffer<Segment>> = [] }

pub fn FigureCache.new() -> FigureCache { FigureCache {} }

pub fn FigureCache.catch_up(edit self, figures: [Frozen<Figure>]) {
  while figures.get(@cold.size) is some(figure) and figure.is_cold() {
    @cold.push(gpu.Buffer.of(figure.segments))
  }
}

// Lends the segments to draw for a scene's figure of this number. One that was cold in an earlier
// scene needn't be in this one, since a replay goes back to when it was growing.
pub fn FigureCache.lend(self, number: Size, figure: Figure, use: fn(gpu.Buffer<Segment>)) {
  if figure.is_cold() and number < @cold.size {
    use(@cold[number])
  } else {
    use(gpu.Buffer.of(figure.segments))
  }
}
