// Every version that a list of bytes has had, such as the slab's charge in each round. Most are
// kept as just the cells that changed.

// The cell `cells[k]` came to hold `values[k]`.
type Frame = whole(List<u8>) | changes(cells: List<u32>, values: List<u8>)

// `latest` is the last version, if it's at hand, and `backlog` counts the frames and changes since
// the last whole frame. `versions` is only there for the claims, and takes no memory.
pub type Reel {
  frames: List<Frame> = [],
  latest: List<u8>? = none,
  backlog: Int = 0,
  pub readonly versions: ProofOnly<List<List<u8>>> = proof_only([]),
}
  claim @frames.size == @versions.size
  claim if @latest is some(last) { @versions.size > 0 and last == @versions[@versions.size - 1] }
  claim every k, frame in @frames {
    match frame {
      :whole(values) => values == @versions[k]
      :changes(cells, values) =>
        k > 0 and are_all_changes(cells, values, @versions[k - 1], @versions[k])
    }
  }

spec fn are_all_changes(cells: [u32], values: [u8], before: [u8], after: [u8]) -> Bool {
  cells.size == values.size
    and before.size == after.size
    and (every k, cell in cells { cell < after.size and after[cell] == values[k] })
    and every cell in 0..after.size {
      after[cell] == before[cell] or any listed in cells { Int(listed) == cell }
    }
}

pub fn Reel.new() -> Reel {
  claim result.versions.is_empty()

  Reel {}
}

// A whole frame is kept whenever the changes outnumber the cells, so the time that `at` takes
// doesn't grow with the reel.
pub fn Reel.record(edit self, version: [u8]) {
  claim @versions == old @versions + [version]

  frame = if @latest is some(last) and last.size == version.size and @backlog < version.size {
    changes_between(last, version)
  } else {
    Frame.whole(version)
  }

  @backlog = if frame is :changes(cells, _) { @backlog + cells.size + 1 } else { 0 }
  @frames.push(frame)
  @latest = version
  @versions = proof_only(@versions + [version])
}

fn changes_between(before: [u8], after: [u8]) -> Frame {
  require before.size == after.size
  claim result is :changes(listed, held) and are_all_changes(listed, held, before, after)

  var cells = List<u32>(), values = List<u8>()
  for cell in 0..after.size {
    if after[cell] == before[cell] { continue }
    cells.push(u32(cell))
    values.push(after[cell])
  }

  // A copy has no spare room.
  :changes(copy cells, copy values)
}

pub fn Reel.at(self, number: Size) -> List<u8> {
  claim result == @versions[number]

  start = @frames[..number + 1].find_last_where(frame => frame is :whole(_))
    else panic("a reel begins with a whole frame")
  var version = List<u8>()
  for k in start..number + 1 {
    invariant k == start or version == @versions[k - 1]

    match @frames[k] {
      :whole(values) => version = values
      :changes(cells, values) => apply(cells, values, edit version, proof_only(@versions[k]))
    }
  }

  version
}

fn apply(cells: [u32], values: [u8], edit version: [u8], goal: ProofOnly<List<u8>>) {
  proved require are_all_changes(cells, values, version, goal)
  claim version == goal

  for k, cell in cells { version[cell] = values[k] }
}

// The reel as it was when it had this many versions.
pub fn Reel.first(self, count: Size) -> Reel {
  claim result.versions == @versions[..count]

  Reel { frames: @frames[..count], versions: proof_only(@versions[..count]) }
}
