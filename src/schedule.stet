// Keeps a rate for each edge, at which the sweep has to look at it again, and finds the lowest.
//
// It's a tournament, and not a Heap, because an edge's rate may be changed many times, and a Heap
// would have to keep all the old ones.
import ./rate { Rate }

type Entry { rate: Rate, edge: Size }

pub type Schedule {
  // An edge that has this rate is never due.
  end: Rate,
  // The second half has each edge's entry. From 1 up to there, slot i has the earlier of the
  // entries in slots 2i and 2i + 1.
  slots: List<Entry>,
}

// A schedule in which no edge is due.
pub fn Schedule.new(edge_count: Size, end: Rate) -> Schedule {
  // Slot 1 has to exist even if there are no edges.
  Schedule { end, slots: List.filled(2 * max(edge_count, 1), Entry { rate: end, edge: 0 }) }
}

pub fn Schedule.rate_of(self, edge: Size) -> Rate { @slots[@slots.size / 2 + edge].rate }

pub fn Schedule.set(edit self, edge: Size, rate: Rate) {
  var slot = @slots.size / 2 + edge
  @slots[slot] = Entry { rate, edge }
  while slot > 1 {
    slot /= 2
    winner = earlier(@slots[2 * slot], @slots[2 * slot + 1])
    if winner == @slots[slot] { return }
    @slots[slot] = winner
  }
}

// The lowest rate at which an edge is due.
pub fn Schedule.next_rate(self) -> Rate? {
  if @slots[1].rate.is_below(@end) { @slots[1].rate } else { none }
}

// Returns the edges that are due at or below a rate, and makes them never due.
pub fn Schedule.take_due(edit self, rate: Rate) -> List<Size> {
  var edges = List<Size>()
  while @next_rate() is some(next) and not rate.is_below(next) {
    edge = @slots[1].edge
    edges.push(edge)
    @set(edge, @end)
  }

  edges
}

fn earlier(a: Entry, b: Entry) -> Entry {
  if b.rate.is_below(a.rate) { b } else { a }
}
