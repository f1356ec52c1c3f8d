// The channels that one strike has burned, and the charge that has passed through each of them.
// Other modules can only change a Tree through `add`, so its rules hold whatever they do.

// The field that opened a channel, rounded up, and the strength that it beat in that round.
pub data Breach { field: Int, strength: Int }

// A channel is one cell long. Its charge flows on into `parent`, which is the number of an earlier
// channel, or else straight into the ground. `pickup` is the charge that it took from the slab
// itself, and `through` is all that has passed through it. A nail has no `breach`.
pub data Channel { cell: Size, parent: Size?, pickup: Size, through: Size, breach: Breach? }

// The charge that flows into a channel from its twigs, or into the ground if `parent` is none.
spec fn inflow(channels: [Channel], parent: Size?) -> Int {
  channels.sum(twig => if twig.parent == parent { twig.through } else { 0 })
}

pub type Tree { pub readonly channels: List<Channel> = [], pub readonly drained: Size = 0 }
  // There are no loops, so every channel leads to the ground.
  claim every id, channel in @channels {
    if channel.parent is some(parent) { parent < id }
  }
  // The total through any branch is its own pickup plus that of its twigs.
  claim every id, channel in @channels { channel.through == channel.pickup + inflow(@channels, id) }
  // What has drained is what reached the ground, and is also all that was picked up.
  claim @drained == inflow(@channels, none)
  claim @drained == @channels.sum(channel => channel.pickup)
  // No method, even one that's added later, moves a channel, removes it or makes it thinner.
  claim every method { has_grown_from(@channels, old @channels) }

pub fn Tree.new() -> Tree {
  claim result.channels.is_empty() and result.drained == 0

  Tree {}
}

// Whether every channel of `before` is still in `after`, where it was, and no thinner.
pub spec fn has_grown_from(after: [Channel], before: [Channel]) -> Bool {
  after.size >= before.size and every id, was in before {
    now = after[id]
    now.cell == was.cell
      and now.parent == was.parent
      and now.pickup == was.pickup
      and now.breach == was.breach
      and now.through >= was.through
  }
}

// Adds a channel, and sends the charge that it picked up all the way down to the ground.
pub fn Tree.add(edit self, cell: Size, parent: Size?, pickup: Size, breach: Breach? = none) {
  require parent is none or (parent else 0) < @channels.size
  claim @channels.size == old @channels.size + 1
  claim @channels.last() == some(Channel { cell, parent, pickup, through: pickup, breach })
  claim @drained == old @drained + pickup

  @channels.push(Channel { cell, parent, pickup, through: pickup, breach })
  var next = parent
  while next is some(id) {
    // Only the next channel down has yet to count the new charge.
    invariant if next is some(waiting) { waiting < @channels.size - 1 }
    invariant every k, channel in @channels {
      channel.through + (if next == some(k) { pickup } else { 0 })
        == channel.pickup + inflow(@channels, k)
    }

    invariant @drained + (if next is none { pickup } else { 0 }) == inflow(@channels, none)
    invariant @drained + pickup == @channels.sum(channel => channel.pickup)

    @channels[id].through += pickup
    next = @channels[id].parent
  }

  @drained += pickup
}

// Whether `whole` begins with the channels of `part`, apart from their totals.
pub spec fn begins_as(whole: [Channel], part: [Channel]) -> Bool {
  whole.size >= part.size
    and every id, channel in part { channel == Channel { ..whole[id], through: channel.through } }
}

// The totals follow from the rest, so `first` can only give the tree that really `was`.
pub proof fn totals_follow(grown: Tree, was: Tree, first: Tree) {
  require has_grown_from(grown.channels, was.channels), begins_as(grown.channels, first.channels)
  require first.channels.size == was.channels.size
  claim first == was

  agree_from(first, was, 0)
}

proof fn agree_from(a: Tree, b: Tree, from: Size) {
  require from <= a.channels.size == b.channels.size, begins_as(a.channels, b.channels)
  decreases a.channels.size - from
  claim every id in from..a.channels.size { a.channels[id] == b.channels[id] }

  if from < a.channels.size { agree_from(a, b, from + 1) }
}

// The tree as it was when it had this many channels.
pub fn Tree.first(self, count: Size) -> Tree {
  require count <= @channels.size
  claim result.channels.size == count and begins_as(@channels, result.channels)

  var channels = @channels[..count].map(channel => Channel { ..channel, through: channel.pickup })
  var drained: Size = 0

  // A twig comes after its parent, so each total is complete by the time that it's passed on.
  for id in reverse 0..count {
    invariant channels.size == count and begins_as(@channels, channels)
    invariant every k, channel in channels {
      channel.through == channel.pickup + inflow(channels[id..], k)
    }

    invariant drained == inflow(channels[id..], none)
    invariant drained + channels[..id].sum(channel => channel.through)
      == channels.sum(channel => channel.pickup)

    spec before = channels
    prove before[id..] == [before[id]] + before[id + 1..]
    through = channels[id].through
    match channels[id].parent {
      some(parent) => channels[parent].through += through
      none => drained += through
    }

    prove channels[id..] == before[id..]
    prove every to: Size? {
      inflow(channels[id..], to)
        == inflow(before[id + 1..], to) + (if before[id].parent == to { through } else { 0 })
    }
  }

  Tree { channels, drained }
}
