import ./grid { Grid }

// The first and the last of its five cells hold 100 nC.
fn charged_row() -> Slab {
  var slab = Slab(Grid { columns: 5, rows: 1 })
  for cell in [0, 4] { slab.add_charge(cell, 100) }
  slab
}

test "all charge is fresh until the first tap, and none just after it" {
  slab = charged_row()
  expect OldCharge().is_exceeded_in(slab) and not OldCharge.all_of(slab).is_exceeded_in(slab)
}

test "charge that's painted after a tap is fresh, even once it's been drained" {
  var slab = charged_row()
  old_charge = OldCharge.all_of(slab)
  slab.add_charge(2, 10)
  expect slab.ground(2)
  expect slab.charge == charged_row().charge and old_charge.is_exceeded_in(slab)
}

test "a little charge is fresh where more of the old was wiped, until it's wiped too" {
  var slab = charged_row(), old_charge = OldCharge.all_of(slab)
  expect slab.wipe(0)
  old_charge.forget_lost(slab)
  slab.add_charge(0, 10)
  expect slab.painted < charged_row().painted and old_charge.is_exceeded_in(slab)
  expect slab.wipe(0)
  expect not old_charge.is_exceeded_in(slab)
}
