// Remembers which links the script has cut. This is kept apart from the links themselves, so that a
// script without cuts doesn't pay for looking up a link whenever a packet arrives.
import ./ids { Peer }

pub type Cuts { by_ends: Map<(Peer, Peer), Record> = Map() }

type Record { is_cut: Bool = false, count: Size = 0 }

pub fn Cuts.new() -> Cuts { Cuts {} }

pub fn Cuts.has(self, a: Peer, b: Peer) -> Bool { @record(a, b).is_cut }

// How many times the link has been cut so far.
pub fn Cuts.count(self, a: Peer, b: Peer) -> Size { @record(a, b).count }

pub fn Cuts.add(edit self, a: Peer, b: Peer) {
  // The link is cut from both ends, and no other is.
  claim every x: Peer {
    every y: Peer {
      @has(x, y) == ((old self).has(x, y) or is_same_link(a, b, x, y))
    }
  }

  claim @count(a, b) == (old self).count(a, b) + if (old self).has(a, b) { 0 } else { 1 }

  edit record = @by_ends.get_or_insert(ends(a, b), Record {})
  if not record.is_cut { record = Record { is_cut: true, count: record.count + 1 } }
}

pub fn Cuts.remove(edit self, a: Peer, b: Peer) {
  claim every x: Peer {
    every y: Peer {
      @has(x, y) == ((old self).has(x, y) and not is_same_link(a, b, x, y))
    }
  }

  claim @count(a, b) == (old self).count(a, b)

  if edit @by_ends.get(ends(a, b)) is some(record) { record.is_cut = false }
}

pub spec fn is_same_link(a: Peer, b: Peer, x: Peer, y: Peer) -> Bool {
  (x == a and y == b) or (x == b and y == a)
}

fn Cuts.record(self, a: Peer, b: Peer) -> Record {
  if @by_ends.is_empty() { return Record {} }  // This saves hashing.
  @by_ends.get(ends(a, b)) else Record {}
}

// A link has the same key from either end.
fn ends(a: Peer, b: Peer) -> (Peer, Peer) {
  if Int(a) <= Int(b) { (a, b) } else { (b, a) }
}
