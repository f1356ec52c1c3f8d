// The steel nails that ground a strike, the ring that each one sends out as it's driven in, and the
// sparks that fly from it.
import shading {
  Quad, Rgba, Vec2, abs, direction, exp, floor, fract, mix, random, rgb, saturate, smoothstep, vec2,
}
import ./figure { Figure }
import ./frost { flash_color }
import ./grid { Grid }
import ./layout
import ./strike

const steel = rgb(0.4, 0.46, 0.6)
const sparks_per_nail = 70

// `outward` is the way that it sticks out of an edge, and is zero for a nail in the face. `age` is
// the time since it was driven in, and `presence` falls from 1 to 0 as it's pulled out. `power` is
// 1 for a large current. `scale` is its length, in cells.
pub data Nail { tip: Vec2, outward: Vec2, age: F32, presence: F32, power: F32, scale: F32 }

pub fn nails_of(figure: Figure, grid: Grid) -> List<Nail> {
  if figure.is_cold() { return [] }
  figure.roots.map(root => {
    segment = figure.segments[root.id]
    Nail {
      tip: segment.to,
      outward: -strike.inward(grid, root.cell).to_f32(),
      age: figure.age - segment.born,
      presence: smoothstep(2.2, 1.4, figure.cooling),
      power: segment.power(),
      scale: layout.shorter_side(grid) * 0.085,
    }
  })
}

pub fn Nail.quad(self) -> Quad { Quad.square(@tip, @scale * 2) }

// The color is premultiplied, so the steel covers what's behind it and the light adds to it.
pub fn Nail.color_at(self, at: Vec2, pixel: F32) -> Rgba {
  offset = (at - @tip) / @scale
  (outline, slope) = if @outward == Vec2.zero() { head(offset) } else { @spike(offset) }
  cover = smoothstep(pixel / @scale, 0, outline) * @presence
  shine = 0.1 + 0.35 * saturate(1 - slope * slope) + 0.9 * exp(-abs(slope + 0.4) * 7)
  metal = steel * shine + flash_color * (@power * exp(-offset.length() * 3))
  (metal * cover + flash_color.mix(steel, 0.3) * @glare(offset.length())).with_alpha(cover)
}

// A nail in the face is seen end on. This gives the distance to its outline, and how its surface
// tilts, from -1 to 1.
fn head(offset: Vec2) -> (F32, F32) { (offset.length() - 0.15, (offset.x + offset.y) / 0.22) }

// The same for a nail in an edge, which is seen from the side as it slides in and out.
fn Nail.spike(self, offset: Vec2) -> (F32, F32) {
  along = offset.dot(@outward) - 0.8 * exp(-@age * 22) - (1 - @presence) * 0.5
  across = offset.cross(@outward)
  half_width = if along > 0.8 { 0.16 } else { min(along * 0.2, 0.06) }
  (max(abs(across) - half_width, along - 0.87), across / max(half_width, 0.01))
}

fn Nail.glare(self, distance: F32) -> F32 {
  ring = smoothstep(0.07, 0, abs(distance - 1.9 * (1 - exp(-@age * 4)))) * exp(-@age * 5) * 3
  ring + (@power * 6 + 20 * exp(-@age * 8)) * exp(-distance * 11)
}

// A spark has no state. Each flies out, fades and starts again, on a timetable of its own.
pub data Spark { nail: Nail, seed: Int }

pub fn sparks_of(nail: Nail) -> List<Spark> {
  List.filled_by(sparks_per_nail, k => Spark { nail, seed: k })
}

fn Spark.clock(self) -> F32 { @nail.age * (1.3 + random(@seed)) + random(@seed + 500) }

// `progress` runs from 0 to 1 over one flight.
fn Spark.place(self, progress: F32) -> Vec2 {
  flight = @seed * 2 + floor(@clock()).to_int_clamped(0, 1_000_000) * 1000
  launch =
    (direction(random(flight) * 6.283) + @nail.outward * 0.25) * mix(0.6, 2.8, random(flight + 1))
  @nail.tip
    + (launch * (progress * (1.5 - progress * 0.5)) + vec2(0, 0.6 * progress * progress))
      * @nail.scale
}

pub fn Spark.quad(self, pixel: F32) -> Quad {
  progress = fract(@clock())
  Quad.stroke(@place(max(progress - 0.09, 0)), @place(progress + 0.001), pixel * 1.1)
}

// The more current there is, the more of the sparks show.
pub fn Spark.color_at(self, uv: Vec2) -> Rgba {
  is_lit = smoothstep(0, 0.1, @nail.power - 0.1 - F32(@seed) / F32(sparks_per_nail))
  fade = (1 - fract(@clock())).powi(2) * uv.x * (1 - abs(uv.y * 2 - 1))
  rgb(3.2, 2, 5).with_alpha(is_lit * fade)
}
