test "a reel gives back every version, even if it's cut short and carried on" (
  edits: List<(List<(u8, u8)>, u8)>,
) {
  var reel = Reel(), model = List<List<u8>>(), version = List.filled(12, u8(0))
  for (changes, cut) in edits {
    if cut % 8 == 7 {
      model.truncate(Int(cut) % (model.size + 1))
      reel = reel.first(model.size)
    }

    for (cell, value) in changes { version[cell % 12] = value }
    reel.record(version)
    model.push(version)
    for number, expected in model { expect reel.at(number) == expected }
  }
}

test "few frames are whole, but none is far from one that is" {
  var reel = Reel(), version = List.filled(100, u8(0))
  for k in 0..200 {
    version[k % 100] += 1
    reel.record(version)
  }

  expect reel.frames.count(frame => frame is :whole(_)) == 4
}
