// Tells fresh charge from what the latest tap found, so that the caption knows when to invite
// another tap.
import ./slab { Slab }

// Until a slab's first tap, none of its charge is old.
pub type OldCharge { painted: Int = 0, cells: List<u8> = [] }

pub fn OldCharge.new() -> OldCharge { OldCharge {} }

pub fn OldCharge.all_of(slab: Slab) -> OldCharge {
  OldCharge { painted: slab.painted, cells: slab.charge }
}

// Forgets the old charge that has been drained or wiped, so that new paint there counts as fresh.
pub fn OldCharge.forget_lost(edit self, slab: Slab) {
  for cell, edit amount in @cells { amount = min(amount, slab.charge[cell]) }
}

// The total shows fresh charge that a strike has drained already, which no cell would. The cells
// show fresh charge when more of the old has been wiped, which the total wouldn't.
pub fn OldCharge.is_exceeded_in(self, slab: Slab) -> Bool {
  if slab.painted > @painted { return true }
  for cell, amount in @cells {
    if slab.charge[cell] > amount { return true }
  }

  false
}
