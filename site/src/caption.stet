// The line under the slab, which says what's happening and what to try next.
import ./designs { Design }
import ./history { Place }
import ./tracing { Branch }
import ./world { World }

// A strike that burns fewer channels than this has hardly left its nail.
const fizzle_channels = 12

pub fn of(world: World) -> Text {
  slab = world.slab
  if world.is_striking() {
    return "The channels race for the strongest field, and starve those behind them."
  }

  if slab.painted == 0 { return "Drag across the slab to paint charge into it." }
  if world.has_fresh_charge() { return "Tap an edge, or anywhere in the slab, to ground it." }

  scar = slab.scars[slab.scars.size - 1]
  if scar.channels.size < fizzle_channels {
    return "The field there was too weak. Paint more charge, or tap closer to it."
  }

  "{scar.channels.size.with_commas()} channels drained {scar.drained.with_commas()} nC. "
    + "Another strike can only reach what's left."
}

pub fn of_tour(design: Design) -> Text { "{design.blurb} Touch the slab to take over." }

// The label of a replay's timeline.
pub fn of_place(place: Place) -> Text {
  "Strike {place.strike + 1} of {place.strikes}, "
    + "round {place.round.with_commas()} of {place.rounds.with_commas()}"
}

// The caption while the visitor is tracing. It spells out the sum, and why the channel opened.
pub fn of_branch(traced: Branch?) -> Text {
  branch = traced else return "Point at a branch to see where its charge came from."
  breach = branch.breach else return "{sum_of(branch)} This is a nail, so no field was needed."
  "{sum_of(branch)} Opened by a field of {breach.field.with_commas()} "
    + "against a strength of {breach.strength.with_commas()}."
}

fn sum_of(branch: Branch) -> Text {
  (through, pickup) = (branch.through.with_commas(), branch.pickup.with_commas())
  twigs = branch.twigs.map(twig => twig.with_commas()).join(" + ")
  match branch.twigs.size {
    0 => "This tip carried only the {pickup} nC that it picked up."
    1 => "{through} nC passed here: {pickup} picked up, plus {twigs} from its twig."
    else => "{through} nC passed here: {pickup} picked up, plus {twigs} from its twigs."
  }
}
