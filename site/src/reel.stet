// Every version that a list of bytes has had, such as the slab's charge in each round. Most are
// kept as just the cells that changed.

// The cell `cells[k]` came to hold `values[k]`.
type Frame = whole(List<u8>) | changes(cells: List<u32>, values: List<u8>)

// `latest` is the last version, if it's at hand, and `backlog` counts the frames and changes since
// the last whole frame. `versions` is only there for the claims, and takes no memory.
pub type Reel {
  frames: List<Frame> = [],
  latest: List<u8>? = none,
  backlog: Int = 0,
  pub readonly versions: ProofOnly<List<List<u8>>> = proof_only([]),
}

pub fn Reel.new() -> Reel { Reel {} }

// A whole frame is kept whenever the changes outnumber the cells, so the time that `at` takes
// doesn't grow with the reel.
pub fn Reel.record(edit self, version: [u8]) {
  claim @versions == old @versions + [version]

  frame = if @latest is some(last) and last.size == version.size and @backlog < version.size {
    changes_between(last, version)
  } else {
    Frame.whole(version)
  }

  @backlog = if frame is :changes(cells, _) { @backlog + cells.size + 1 } else { 0 }
  @frames.push(frame)
  @latest = version
  @versions = proof_only(@versions + [version])
}

fn changes_between(before: [u8], after: [u8]) -> Frame {
  require before.size == after.size

  var cells = List<u32>(), values = List<u8>()
  for cell in 0..after.size {
    if after[cell] == before[cell] { continue }
    cells.push(u32(cell))
    values.push(after[cell])
  }

  // A copy has no spare room.
  :changes(copy cells, copy values)
}

pub fn Reel.at(self, number: Size) -> List<u8> {
  claim result == @versions[number]

  start = @frames[..number + 1].find_last_where(frame => frame is :whole(_))
    else panic("a reel begins with a whole frame")
  var version = List<u8>()
  for k in start..=number { apply(@frames[k], edit version) }
  version
}

fn apply(frame: Frame, edit version: List<u8>) {
  match frame {
    :whole(values) => version = values
    :changes(cells, values) => for k, cell in cells { version[cell] = values[k] }
  }
}

// The reel as it was when it had this many versions.
pub fn Reel.first(self, count: Size) -> Reel {
  claim result.versions == @versions[..count]

  Reel { frames: @frames[..count], versions: proof_only(@versions[..count]) }
}
