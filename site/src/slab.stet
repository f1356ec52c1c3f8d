// The slab's charge, its toughness and its trees, all in whole numbers. Other modules can only
// change a Slab through these methods, so its rules hold however they paint it or strike it.
import ./field { Field }
import ./grid { Grid, Step }
import ./tree { Breach, Tree, has_grown_from }

pub const most_charge = 255
pub const most_toughness = 255
pub const clear_strength = 120

// `live` is the tree of the strike that's under way, which conducts, and `is_live` marks its cells.
// `scars` are the trees of earlier strikes. They've cooled, and no longer conduct.
pub type Slab {
  pub readonly grid: Grid,
  pub readonly charge: List<u8>,
  pub readonly toughness: List<u8>,
  pub readonly is_live: List<Bool>,
  pub readonly live: Tree = Tree(),
  pub readonly scars: List<Frozen<Tree>> = [],
  pub readonly painted: Size = 0,
}
  claim @charge.size == @grid.size()
    and @toughness.size == @grid.size()
    and @is_live.size == @grid.size()
  // Charge left in the slab plus charge drained always equals charge painted.
  claim total_of(@charge) + @live.drained + @scars.sum(scar => scar.drained) == @painted
  // The cells that are grounded are just those of the live tree.
  claim every channel in @live.channels { channel.cell < @grid.size() and @is_live[channel.cell] }
  claim every cell, is_marked in @is_live {
    if is_marked {
      any channel in @live.channels { channel.cell == cell }
    }
  }
  claim is_well_laid(@live, @grid)
  claim every scar in @scars { is_well_laid(scar, @grid) }
  claim is_explained(@live)
  claim every scar in @scars { is_explained(scar) }
  // These two also bind any method that's added later.
  claim every method { keeps_trees(self, old self) }
  claim every method except [add_charge, wipe] { gains_no_charge(self, old self) }

// A strike never burns a cell twice, and never jumps a gap.
spec fn is_well_laid(tree: Tree, grid: Grid) -> Bool {
  every id, channel in tree.channels {
    channel.cell < grid.size()
      and (every earlier in 0..id { tree.channels[earlier].cell != channel.cell })
      and (if channel.parent is some(parent) {
        grid.are_touching(channel.cell, tree.channels[parent].cell)
      })
  }
}

// Every channel but a nail has a field to its name, which exceeds the strength that it beat.
spec fn is_explained(tree: Tree) -> Bool {
  every channel in tree.channels {
    (channel.breach is none) == (channel.parent is none)
      and (if channel.breach is some(breach) { breach.field > breach.strength })
  }
}

// Whether every scar is as it was, and the live tree has at most grown, or become the next scar.
pub spec fn keeps_trees(after: Slab, before: Slab) -> Bool {
  count = before.scars.size
  after.grid == before.grid
    and after.scars.size >= count
    and (every k in 0..count { after.scars[k] == before.scars[k] })
    and has_grown_from(
      if after.scars.size > count { after.scars[count].channels } else { after.live.channels },
      before.live.channels,
    )
}

pub spec fn gains_no_charge(after: Slab, before: Slab) -> Bool {
  after.painted == before.painted
    and after.charge.size == before.charge.size
    and every cell, amount in before.charge { after.charge[cell] <= amount }
}

pub spec fn gains_no_paint(after: Slab, before: Slab) -> Bool {
  after.painted <= before.painted
    and (every cell, amount in before.charge { after.charge[cell] <= amount })
    and every cell, amount in before.toughness { after.toughness[cell] <= amount }
}

// Charge that's drained still counts as painted, so only a wipe makes this false.
pub spec fn loses_no_paint(after: Slab, before: Slab) -> Bool {
  after.painted >= before.painted
    and every cell, amount in before.toughness { after.toughness[cell] >= amount }
}

spec fn total_of(charge: [u8]) -> Int { charge.sum(amount => Int(amount)) }

pub fn Slab.new(grid: Grid) -> Slab {
  claim result.grid == grid
  claim result.painted == 0 and result.live.channels.is_empty() and result.scars.is_empty()
  claim every cell in 0..grid.size() { result.toughness[cell] == 0 and not result.is_live[cell] }

  zeros = List.filled(grid.size(), u8(0))
  Slab { grid, charge: zeros, toughness: zeros, is_live: List.filled(grid.size(), false) }
}

// Puts a slab back together. The caller has to prove that these are the parts of one that `was`,
// so this is no way round the rules.
pub fn Slab.restore(
  was: ProofOnly<Slab>,
  grid: Grid,
  take charge: List<u8>,
  take toughness: List<u8>,
  take live: Tree,
  take scars: List<Frozen<Tree>>,
  painted: Size,
) -> Slab {
  proved require grid == was.grid and charge == was.charge and toughness == was.toughness
  proved require live == was.live and scars == was.scars and painted == was.painted
  claim result == was

  var is_live = List.filled(grid.size(), false)
  for channel in live.channels {
    invariant every cell, is_marked in is_live {
      if is_marked { was.is_live[cell] }
    }

    is_live[channel.cell] = true
  }

  Slab { grid, charge, toughness, is_live, live, scars, painted }
}

// The three figures that the exhibit shows.
pub data Ledger { painted: Int = 0, left: Int = 0, drained: Int = 0 }

pub fn Slab.ledger(self) -> Ledger {
  claim result.left + result.drained == result.painted
  claim result.painted == @painted and result.left == total_of(@charge)

  Ledger {
    painted: @painted,
    left: @charge.sum(amount => Int(amount)),
    drained: @live.drained + @scars.sum(scar => scar.drained),
  }
}

// The greatest field that a cell can stand.
pub fn Slab.strength(self, cell: Size) -> Int {
  require cell < @grid.size()
  claim result >= clear_strength
  claim (result == clear_strength) == (@toughness[cell] == 0)
  claim result == clear_strength + Int(@toughness[cell]) * @toughness[cell]

  clear_strength + Int(@toughness[cell]) * @toughness[cell]
}

// A wall's strength comes by degrees, so a field that a full wall would stand can break a faint
// one.
pub proof fn walls_differ(slab: Slab, a: Size, b: Size) {
  require a < slab.grid.size(), b < slab.grid.size()
  claim (slab.strength(a) < slab.strength(b)) == (slab.toughness[a] < slab.toughness[b])
  claim if slab.toughness[a] <= most_toughness / 10 { slab.strength(a) < 10 * clear_strength }
  claim if slab.toughness[a] == most_toughness { slab.strength(a) > 500 * clear_strength }
}

// ## Painting

// Whether the only change is more charge or more toughness.
pub spec fn is_painted_over(after: Slab, before: Slab) -> Bool {
  identical(after, Slab {
    ..before,
    charge: after.charge,
    toughness: after.toughness,
    painted: after.painted,
  })
    and (every cell, amount in before.charge { after.charge[cell] >= amount })
    and every cell, amount in before.toughness { after.toughness[cell] >= amount }
}

// A cell can only hold so much, and what doesn't fit isn't counted as painted. These two return
// whether any did fit.
pub fn Slab.add_charge(edit self, cell: Size, amount: u8) -> ignorable Bool {
  require cell < @grid.size()
  spec added = min(Int(amount), most_charge - old @charge[cell])
  claim result == (added > 0)
  claim @charge[cell] == old @charge[cell] + added and @painted == old @painted + added
  claim every other, held in old @charge { other == cell or @charge[other] == held }
  claim identical(self, Slab { ..old self, charge: @charge, painted: @painted })

  fitting = min(amount, most_charge - @charge[cell])
  @charge[cell] += fitting
  @painted += fitting
  fitting > 0
}

pub fn Slab.toughen(edit self, cell: Size, amount: u8) -> ignorable Bool {
  require cell < @grid.size()
  claim result == (@toughness[cell] > old @toughness[cell])
  claim @toughness[cell] == min(Int(old @toughness[cell]) + amount, most_toughness)
  claim every other, held in old @toughness { other == cell or @toughness[other] == held }
  claim identical(self, Slab { ..old self, toughness: @toughness })

  fitting = min(amount, most_toughness - @toughness[cell])
  @toughness[cell] += fitting
  fitting > 0
}

// ## Wiping

pub spec fn Slab.is_clear(self, cell: Size) -> Bool { @charge[cell] == 0 and @toughness[cell] == 0 }

// Whether the only change is that some cells have lost all of their paint.
pub spec fn is_wiped(after: Slab, before: Slab) -> Bool {
  identical(after, Slab {
    ..before,
    charge: after.charge,
    toughness: after.toughness,
    painted: after.painted,
  })
    and every cell in 0..before.grid.size() {
      after.is_clear(cell) or has_same_paint(after, before, cell)
    }
}

pub spec fn has_same_paint(after: Slab, before: Slab, cell: Size) -> Bool {
  after.charge[cell] == before.charge[cell] and after.toughness[cell] == before.toughness[cell]
}

// Takes a cell's paint back, as though it had never been painted, and returns whether it had any.
// What a channel has already drained from it still counts.
pub fn Slab.wipe(edit self, cell: Size) -> Bool {
  require cell < @grid.size()
  claim result == not (old self).is_clear(cell)
  claim @is_clear(cell) and @painted == old @painted - old @charge[cell]
  claim every other in 0..@grid.size() { other == cell or has_same_paint(self, old self, other) }
  claim is_wiped(self, old self)

  (charge, toughness) = (replace(edit @charge[cell], 0), replace(edit @toughness[cell], 0))
  @painted -= charge
  charge > 0 or toughness > 0
}

// ## Striking

// Drives a grounded nail into a cell, unless the live tree is there already.
pub fn Slab.ground(edit self, cell: Size) -> Bool {
  require cell < @grid.size()
  claim result == not old @is_live[cell]
  claim if result { has_burned(self, old self, cell, none) } else { identical(self, old self) }

  if @is_live[cell] { return false }
  @burn(cell, none, none)
  true
}

// A live channel can extend by one step, but only where the field exceeds the material's strength.
pub fn Slab.can_extend(self, id: Size, step: Step, field: Field) -> Bool {
  require id < @live.channels.size

  start = @live.channels[id].cell
  end = @grid.neighbor(start, step) else return false
  not @is_live[end] and field.surely_along(start, step) > F64(@strength(end))
}

pub fn Slab.extend(edit self, id: Size, step: Step, field: Field) -> Bool {
  require id < @live.channels.size
  spec from = old @live.channels[id].cell
  spec to = (old @grid).neighbor(from, step)
  claim result
    == (to is some(cell)
      and not (old @is_live)[cell]
      and field.surely_along(from, step) > F64((old self).strength(cell)))
  claim if result { to is some(cell) and has_burned(self, old self, cell, id) }
  claim if not result { identical(self, old self) }
  claim if result and to is some(cell) {
    @live.channels[@live.channels.size - 1].breach
      == breach_of(field.surely_along(from, step), (old self).strength(cell))
  }

  start = @live.channels[id].cell
  end = @grid.neighbor(start, step) else return false
  if not @can_extend(id, step, field) { return false }
  @burn(end, id, breach_of(field.surely_along(start, step), @strength(end)))
  true
}

// The field is rounded up, so that one which only just won still reads as the greater.
fn breach_of(field: F64, strength: Int) -> Breach {
  claim if 0 <= strength <= 100_000 and field > F64(strength) { result.field > strength }
  claim F64(result.field) == field.ceil() and result.strength == strength

  rounded = field.ceil().to_int() else panic("a slab's field is finite")
  prove F64(rounded) >= field
  Breach { field: rounded, strength }
}

// Whether the only change is one new channel, which has taken all the charge that it touches.
spec fn has_burned(after: Slab, before: Slab, cell: Size, parent: Size?) -> Bool {
  after.live.channels.size == before.live.channels.size + 1
    and after.live.channels.last() is some(added)
    and added.cell == cell
    and added.parent == parent
    and added.pickup == total_of(before.charge) - total_of(after.charge)
    and after.is_live == before.is_live.with_item_at(cell, true)
    and has_grown_from(after.live.channels, before.live.channels)
    and is_emptied_around(after.charge, before.charge, before.grid, cell)
    and identical(after, Slab {
      ..before,
      charge: after.charge,
      live: after.live,
      is_live: after.is_live,
    })
}

spec fn is_emptied_around(after: [u8], before: [u8], grid: Grid, center: Size) -> Bool {
  after.size == before.size and every cell, amount in before {
    after[cell] == (if grid.are_touching(cell, center) { 0 } else { amount })
  }
}

fn Slab.burn(edit self, cell: Size, parent: Size?, breach: Breach?) {
  proved require cell < @grid.size() and not @is_live[cell]
  proved require (breach is none) == (parent is none)
  proved require if breach is some(won) { won.field > won.strength }
  proved require if parent is some(id) {
    id < @live.channels.size and @grid.are_touching(cell, @live.channels[id].cell)
  }

  claim has_burned(self, old self, cell, parent)
  claim @live.channels[@live.channels.size - 1].breach == breach

  pickup = take_charge_around(edit @charge, @grid, cell)
  @live.add(cell, parent, pickup, breach: breach)
  @is_live[cell] = true
}

fn take_charge_around(edit charge: [u8], grid: Grid, center: Size) -> Size {
  require charge.size == grid.size(), center < grid.size()
  claim is_emptied_around(charge, old charge, grid, center)
  claim result == total_of(old charge) - total_of(charge)

  var taken: Size = replace(edit charge[center], 0)
  for done, step in Step.all {
    invariant every cell, amount in old charge {
      is_taken =
        cell == center or Step.all[..done].any(way => grid.neighbor(center, way) == some(cell))
      charge[cell] == (if is_taken { 0 } else { amount })
    }

    if grid.neighbor(center, step) is some(cell) { taken += replace(edit charge[cell], 0) }
  }

  taken
}

// Ends the strike. Its tree stays for good, and the charge that it missed stays where it is.
pub fn Slab.cool(edit self) {
  claim @scars == old @scars + [Frozen.of(old @live)] and @live.channels.is_empty()
  claim every is_live in @is_live { not is_live }
  claim identical(self, Slab { ..old self, scars: @scars, live: @live, is_live: @is_live })

  @scars.push(Frozen.of(replace(edit @live, Tree())))
  @is_live.fill(false)
}
