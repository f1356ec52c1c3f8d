const small = Grid { columns: 6, rows: 5 }

fn evenly_charged(amount: u8) -> Slab {
  var slab = Slab(small)
  for cell in 0..small.size() { slab.add_charge(cell, amount) }
  slab
}

fn field_of(slab: Slab) -> Field {
  var field = Field(slab.grid)
  field.solve(slab.charge, slab.is_live, 40)
  field
}

test "charge that doesn't fit in a cell isn't counted as painted" {
  var slab = Slab(small)
  slab.add_charge(3, 200)
  slab.add_charge(3, 200)
  expect slab.ledger() == Ledger { painted: 255, left: 255, drained: 0 }
}

test "wiped charge isn't counted as painted, but what was drained from its cell still is" {
  var slab = evenly_charged(10)
  slab.toughen(3, 200)
  expect slab.ground(12)
  expect slab.wipe(3)
  expect not slab.wipe(3)
  expect not slab.wipe(12)
  expect slab.ledger() == Ledger { painted: 290, left: 230, drained: 60 }
  expect slab.strength(3) == 120 and slab.live.channels.size == 1
}

test "a nail takes the charge that it touches, and none from across the slab" {
  var slab = evenly_charged(10)
  expect slab.ground(12)
  expect not slab.ground(12)
  expect slab.ledger() == Ledger { painted: 300, left: 240, drained: 60 }
  expect slab.charge[11] == 10 and slab.charge[17] == 10
}

test "a channel extends into clear material, but not into tough material or out of the slab" {
  var slab = evenly_charged(100)
  slab.toughen(7, 255)
  expect slab.ground(12)
  field = field_of(slab)
  expect not slab.extend(0, :north_east, field)
  expect not slab.extend(0, :west, field)
  expect slab.extend(0, :east, field)
  expect not slab.extend(0, :east, field)
  expect slab.live.channels.map(channel => (channel.cell, channel.through))
    == [(12, 900), (13, 300)]
}

test "a little charge isn't enough to extend a channel" {
  var slab = evenly_charged(1)
  expect slab.ground(12)
  expect not slab.extend(0, each(Step.all), field_of(slab))
}

test "a later strike in the same place finds the charge gone" {
  var slab = evenly_charged(10)
  expect slab.ground(14)
  slab.cool()
  expect slab.ground(15)
  slab.cool()
  expect slab.scars.map(scar => scar.drained) == [90, 30]
}

test "a channel keeps the counted field that opened it, and the strength that its cell had then" {
  var slab = evenly_charged(100)
  slab.toughen(13, 5)
  expect slab.ground(12)
  field = field_of(slab)
  expect slab.extend(0, :east, field)
  slab.toughen(13, 255)
  slab.cool()

  [nail, channel] = slab.scars[0].channels else panic("two were burned")
  breach = channel.breach else panic("it isn't a nail")
  expect nail.breach is none and breach.strength == 145
  expect F64(breach.field - 1) < field.along(12, :east) / 1.2 <= F64(breach.field)
}

expect breach_of(120.001, 120).field == 121 and breach_of(121.0, 120).field == 121
