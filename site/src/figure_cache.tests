import shading { vec2 }
import ./desk { send }
import ./grid { Grid }
import ./layout
import ./replay { Cue }
import ./session { Input, Session }
import ./world { tree_of }

// A figure as the GPU gets it. A cold one has no flash, so its age and its currents don't show.
type Drawn = frosted(List<Segment>) | glowing(List<Segment>, age: F32, cooling: F32)

fn drawn_as(figure: Figure, segments: [Segment]) -> Drawn {
  if not figure.is_cold() { return :glowing(segments, figure.age, figure.cooling) }
  :frosted(segments.map(segment => Segment { ..segment, current: 0 }))
}

// As on the page, one cache lasts through all of a slab's frames. `first_sights` has each replayed
// moment as it was first drawn.
data Visit {
  session: Session,
  cache: FigureCache = FigureCache(),
  first_sights: Map<Int, List<Drawn>> = Map(),
}

// Plays a frame, which has to draw the channels of the slab on show, and no others.
fn Visit.frame(edit self) {
  @session.step()
  scene = @session.scene()
  @cache.catch_up(scene.figures)
  expect scene.figures.size == scene.slab.scars.size + min(scene.slab.live.channels.size, 1)

  var sight = List<Drawn>()
  for number, figure in scene.figures {
    var segments = List<Segment>()
    @cache.lend(number, figure, buffer => { segments = buffer.read() })
    channels = tree_of(scene.slab, number).channels[..]
    expect segments.size == channels.size
    for id, channel in channels {
      expect (segments[id].to - layout.center_of(scene.slab.grid, channel.cell)).length() < 1.5
    }

    sight.push(drawn_as(figure, segments))
    expect sight[number] == drawn_as(figure, figure.segments)
  }

  if scene.revision is :past(moment) { expect @first_sights.get_or_insert(moment, sight) == sight }
}

fn Visit.run(edit self, frames: Int) {
  for _ in 0..frames { @frame() }
}

// Paints from the middle out to a spot, and strikes there.
fn Visit.strike(edit self, x: u8, y: u8) {
  spot = vec2(F32(x), F32(y)) / 255
  send(edit @session, [:press(1, vec2(0.5, 0.5)), :move(1, spot), :release(1)], aspect: 1.4)
  send(edit @session, [:press(1, spot), :release(1)], aspect: 1.4)
  @frame()
  while @session.world.is_striking() { @frame() }
}

type Act =
  | strike(x: u8, y: u8)
  | wait(frames: u8)
  | let_cool
  | replay
  | cue(Cue)
  | jump(rounds_back: u8)
  | done
  | try_again
  | lose_gpu

type Acts = List<Act> where it.size <= 16

fn Visit.act(edit self, act: Act) {
  match act {
    :strike(x, y) => {
      send(edit @session, [:end_replay])
      @strike(x, y)
    }
    :wait(frames) => @run(frames)
    :let_cool => @run(370)
    :replay => send(edit @session, [:replay])
    :cue(cue) => send(edit @session, [:replay, :cue(cue)])
    :jump(back) =>
      send(edit @session, [:replay, :cue(:seek(@session.world.history.size() - 1 - back))])
    :done => send(edit @session, [:end_replay])
    :try_again => if @session.retry(2) is some(session) { self = Visit { session } }
    :lose_gpu => @cache = FigureCache()
  }

  @frame()
}

fn check_visit(acts: [Act]) {
  var visit = Visit { session: Session(Grid { columns: 20, rows: 14 }, 1, :blank) }
  visit.strike(128, 255)
  for act in acts { visit.act(act) }

  // Every moment that was seen is seen again, when all of the figures are cold.
  for act in [Act.done, :let_cool] { visit.act(act) }
  for moment in visit.first_sights.keys() { visit.act(:cue(:seek(moment))) }
}

test "whatever was on show before, a frame has its slab's channels, and a moment looks the same" (
  acts: Acts,
) {
  set_time_limit(5m)
  check_visit(acts)
}

test "a strike that has gone cold is replayed from its nail" { check_visit([:let_cool, :replay]) }

test "a strike's last round is drawn the same at once as it is later" {
  check_visit([:strike(0, 0), :jump(0)])
}
