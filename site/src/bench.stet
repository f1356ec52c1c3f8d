// The slab that's on show, and the visitor's last one, which is kept so that no button destroys it.
import ./session { Session }

pub type Bench { pub current: Session, pub readonly kept: Session? = none }

pub fn Bench.new(take first: Session) -> Bench { Bench { current: first } }

spec fn holds(place: Session?, session: Session) -> Bool {
  place is some(held) and identical(held.world.slab, session.world.slab)
}

// A slab that the visitor only watched isn't kept, so the tour never pushes out one of their own.
pub fn Bench.show(edit self, take next: Session) {
  claim identical(@current, next)
  claim if old @current.is_visitors() {
    holds(@kept, old @current)
  } else {
    identical(@kept, old @kept)
  }

  var last = replace(edit @current, next)
  if not last.is_visitors() { return }
  last.let_go()
  @kept = last
}

pub fn Bench.try_again(edit self, seed: Int) {
  claim if old @current.is_visitors() and old @current.replay is not none {
    holds(@kept, old @current)
  }

  @show(@current.retry(seed) else return)
}

// Brings the kept slab back. If the one on show is the visitor's too, the two change places.
pub fn Bench.undo(edit self) {
  claim if old @kept is some(was) {
    identical(@current, was) and (if old @current.is_visitors() { holds(@kept, old @current) })
  } else {
    identical(@current, old @current)
  }

  @show(@kept.take() else return)
}
