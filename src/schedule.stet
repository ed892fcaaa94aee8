// Keeps a rate for each edge, at which the sweep has to look at it again, and finds the lowest.
//
// It's a tournament, and not a Heap, because an edge's rate may be changed many times, and a Heap
// would have to keep all the old ones.

part proofs/schedule

import ./rate { Rate }

type Entry { rate: Rate, edge: Size }

pub type Schedule {
  // An edge that has this rate is never due.
  pub readonly end: Rate,
  // The second half has each edge's entry. From 1 up to there, slot i has the earlier of the
  // entries in slots 2i and 2i + 1.
  slots: List<Entry>,
}
  claim @slots.size >= 2 and @slots.size % 2 == 0
  claim every slot in 1..@slots.size / 2 { holds_winner(@slots, slot) }
  claim every edge in 0..@slots.size / 2 { is_entry_of(@slots[@slots.size / 2 + edge], edge, @end) }

// A schedule in which no edge is due.
pub fn Schedule.new(edge_count: Size, end: Rate) -> Schedule {
  claim result.end == end and result.size() >= edge_count
  claim every edge in 0..result.size() { result.due(edge) == end }

  // Slot 1 has to exist even if there are no edges.
  Schedule { end, slots: List.filled(2 * max(edge_count, 1), Entry { rate: end, edge: 0 }) }
}

pub fn Schedule.rate_of(self, edge: Size) -> Rate {
  proved require edge < @size()

  claim result == @due(edge)

  @slots[@slots.size / 2 + edge].rate
}

pub fn Schedule.set(edit self, edge: Size, rate: Rate) {
  proved require edge < @size()

  claim @end == old @end and @size() == (old self).size()
  claim every each in 0..@size() {
    @due(each) == if each == edge { rate } else { (old self).due(each) }
  }

  var slot = @slots.size / 2 + edge
  @slots[slot] = Entry { rate, edge }
  while slot > 1 {
    invariant every each in 1..@slots.size / 2 { each == slot / 2 or holds_winner(@slots, each) }

    slot /= 2
    winner = earlier(@slots[2 * slot], @slots[2 * slot + 1])
    if winner == @slots[slot] { return }
    @slots[slot] = winner
  }
}

// The lowest rate at which an edge is due.
pub fn Schedule.next_rate(self) -> Rate? {
  claim every edge in 0..@size() { (result else @end).is_at_most(@due(edge)) }
  claim if result is some(rate) {
    not @end.is_at_most(rate) and any edge in 0..@size() { @due(edge) == rate }
  }

  prove every edge in 0..@size() { @slots[1].rate.is_at_most(@due(edge)) } by {
    root_is_earliest(self, @size() + edge)
  }

  proof comes_from_an_edge(self, 1)
  if @slots[1].rate.is_below(@end) { @slots[1].rate } else { none }
}

// Returns the edges that are due at or below a rate, and makes them never due.
pub fn Schedule.take_due(edit self, rate: Rate) -> List<Size> {
  claim @end == old @end and @size() == (old self).size()
  claim every edge in 0..@size() {
    @due(edge) == if result.has(edge) { @end } else { (old self).due(edge) }
  }

  claim if not @end.is_at_most(rate) {
    every edge in 0..@size() { not @due(edge).is_at_most(rate) }
  }

  claim every edge in result { edge < @size() and (old self).due(edge).is_below(@end) }

  var edges = List<Size>()
  while @next_rate() is some(next) and not rate.is_below(next) {
    decreases @due_count()

    proof comes_from_an_edge(self, 1)
    spec before = self
    edge = @slots[1].edge
    edges.push(edge)
    @set(edge, @end)
    proof one_less_is_due(before, self, edge)
  }

  edges
}

fn earlier(a: Entry, b: Entry) -> Entry {
  if b.rate.is_below(a.rate) { b } else { a }
}

// How many edges it has room for.
pub spec fn Schedule.size(self) -> Int { @slots.size / 2 }

pub spec fn Schedule.due(self, edge: Int) -> Rate {
  if 0 <= edge < @size() { @slots[@size() + edge].rate } else { @end }
}
