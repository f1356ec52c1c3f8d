// Picks out one branch of a figure, so that a visitor can see where its charge came from.
import shading { Vec2 }
import ./figure { Segment }
import ./scene { Scene }
import ./tree { Breach, Channel }
import ./world { tree_of }

// A branch can be picked from this many cells away.
const reach: F32 = 5

// `twigs` has the total through each channel that flows straight into this one. `crown` is the
// branch with all that it drains, and `stem` is the rest of its way to the nail.
pub data Branch {
  through: Int,
  pickup: Int,
  twigs: List<Int>,
  breach: Breach?,
  crown: List<Segment>,
  stem: List<Segment>,
}

// A thick branch wins over a twig that's a little nearer, or the trunk could hardly be picked.
pub fn branch_near(scene: Scene, at: Vec2) -> Branch? {
  claim if result is some(branch) { branch.through == branch.pickup + branch.twigs.sum() }
  claim if result is some(branch) and branch.breach is some(breach) {
    breach.field > breach.strength
  }

  var best: (Size, Size)? = none, least_gap = reach
  for number, figure in scene.figures {
    for id, segment in figure.segments {
      gap = (segment.to - at).length() - segment.radius.sqrt() * 9
      if gap < least_gap { (best, least_gap) = ((number, id), gap) }
    }
  }

  (number, id) = try best
  branch_of(scene, number, id)
}

fn branch_of(scene: Scene, number: Size, id: Size) -> Branch {
  // The sum that a visitor reads comes out right, and is that of the branch itself.
  claim result.through == result.pickup + result.twigs.sum()
  claim result.through == tree_of(scene.slab, number).channels[id].through
  claim result.pickup == tree_of(scene.slab, number).channels[id].pickup
  claim result.breach == tree_of(scene.slab, number).channels[id].breach

  (channels, segments) =
    (tree_of(scene.slab, number).channels[..], scene.figures[number].segments[..])

  // A channel always comes after its parent, so one pass finds them all.
  var is_in_crown = List.filled(segments.size, false), crown = List<Segment>()
  for k in id..segments.size {
    is_in_crown[k] = k == id or (channels[k].parent is some(parent) and is_in_crown[parent])
    if is_in_crown[k] { crown.push(segments[k]) }
  }

  var stem = List<Segment>(), next = channels[id].parent
  while next is some(below) {
    stem.push(segments[below])
    next = channels[below].parent
  }

  twigs = channels.filter(channel => channel.parent == some(id)).map(twig => Int(twig.through))
  Channel { through, pickup, breach, .. } = channels[id]
  Branch { through, pickup, twigs, breach, crown, stem }
}
