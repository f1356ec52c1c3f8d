// What a slab held in every round of every strike. Those are its moments, which are numbered
// straight through. A tree is permanent, so a moment only has to say how much of it had grown.
import ./grid { Grid }
import ./reel { Reel }
import ./slab { Slab, keeps_trees }
import ./tree { Tree, totals_follow }

// How many scars and live channels a moment had, and how much charge had been painted.
data Tally { scars: Size, channels: Size, painted: Size }

// `starts` has each strike's round 0, and `scars` are those of the last moment. `slabs` is only
// there for the claims, and takes no memory.
pub type History {
  grid: Grid,
  charge: Reel = Reel(),
  toughness: Reel = Reel(),
  tallies: List<Tally> = [],
  scars: List<Frozen<Tree>> = [],
  pub readonly starts: List<Size> = [],
  pub readonly slabs: ProofOnly<List<Slab>> = proof_only([]),
}
  claim @slabs.size == @tallies.size == @charge.versions.size == @toughness.versions.size
  claim every k, slab in @slabs {
    slab.grid == @grid
      and slab.charge == @charge.versions[k]
      and slab.toughness == @toughness.versions[k]
      and @tallies[k] == tally_of(slab)
  }
  claim every later, slab in @slabs {
    every earlier in 0..later { keeps_trees(slab, @slabs[earlier]) }
  }
  claim if @slabs.size > 0 { @scars == @slabs[@slabs.size - 1].scars }
  claim every start in @starts {
    start < @slabs.size and @slabs[start].live.channels.is_empty()
  }
  claim every later, start in @starts {
    every earlier in 0..later { @starts[earlier] < start }
  }

fn tally_of(slab: Slab) -> Tally {
  Tally { scars: slab.scars.size, channels: slab.live.channels.size, painted: slab.painted }
}

// Whether a slab could come after all of these moments.
pub spec fn History.leads_to(self, slab: Slab) -> Bool {
  slab.grid == @grid and every was in @slabs { keeps_trees(slab, was) }
}

pub fn History.new(grid: Grid) -> History { History { grid } }

pub fn History.size(self) -> Size { @tallies.size }

// Notes round 0, which is just before a strike's first nail.
pub fn History.begin_strike(edit self, slab: Slab) {
  proved require @leads_to(slab) and slab.live.channels.is_empty()
  claim @slabs == old @slabs + [slab] and @leads_to(slab)
  claim @starts == old @starts + [old @size()]

  @note(slab)
  @starts.push(@size() - 1)
}

pub fn History.note(edit self, slab: Slab) {
  proved require @leads_to(slab)
  claim @slabs == old @slabs + [slab] and @leads_to(slab) and @starts == old @starts

  @charge.record(slab.charge)
  @toughness.record(slab.toughness)
  @tallies.push(tally_of(slab))
  @scars = slab.scars
  @slabs = proof_only(@slabs + [slab])
}

// A moment can be had once its strike has ended.
pub fn History.slab_at(self, moment: Size) -> Slab {
  claim result == @slabs[moment]

  tally = @tallies[moment]
  live = if tally.channels == 0 { Tree() } else { @scars[tally.scars].first(tally.channels) }
  prove live == @slabs[moment].live by {
    if tally.channels > 0 {
      totals_follow(@scars[tally.scars], @slabs[moment].live, live)
    }
  }

  Slab.restore(
    proof_only(@slabs[moment]),
    @grid,
    @charge.at(moment),
    @toughness.at(moment),
    live,
    @scars[..tally.scars],
    tally.painted,
  )
}

// The history as it was before this strike began.
pub fn History.before_strike(self, strike: Size) -> History {
  claim result.slabs == @slabs[..@starts[strike]] and result.starts == @starts[..strike]
  claim result.leads_to(@slabs[@starts[strike]])

  count = @starts[strike]
  History {
    grid: @grid,
    charge: @charge.first(count),
    toughness: @toughness.first(count),
    tallies: @tallies[..count],
    scars: if count == 0 { [] } else { @scars[..@tallies[count - 1].scars] },
    starts: @starts[..strike],
    slabs: proof_only(@slabs[..count]),
  }
}

// Where a moment is in the timeline. `strike` counts from 0, and `rounds` is its last round.
pub data Place {
  moment: Size,
  moments: Size,
  strike: Size,
  strikes: Size,
  round: Size,
  rounds: Size,
}

pub fn History.place_of(self, moment: Size) -> Place {
  strike = @starts.partition_point(start => start <= moment) - 1
  (first, end) = (@starts[strike], @starts.get(strike + 1) else @size())
  Place {
    moment,
    moments: @size(),
    strike,
    strikes: @starts.size,
    round: moment - first,
    rounds: end - 1 - first,
  }
}

pub fn Place.is_last(self) -> Bool { @moment == @moments - 1 }
