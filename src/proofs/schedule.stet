part of schedule

spec fn holds_winner(slots: [Entry], slot: Int) -> Bool {
  0 <= slot
    and 2 * slot + 1 < slots.size
    and slots[slot] == earlier(slots[2 * slot], slots[2 * slot + 1])
}

// An entry that's never due may have any edge's number.
spec fn is_entry_of(entry: Entry, edge: Int, end: Rate) -> Bool {
  entry.edge == edge or entry.rate == end
}

proof fn root_is_earliest(schedule: Schedule, slot: Int) {
  require 1 <= slot < schedule.slots.size

  claim schedule.slots[1].rate.is_at_most(schedule.slots[slot].rate)

  if slot > 1 { root_is_earliest(schedule, slot / 2) }
}

proof fn comes_from_an_edge(schedule: Schedule, slot: Int) {
  require 1 <= slot < schedule.slots.size
  decreases schedule.slots.size - slot

  spec entry = schedule.slots[slot]

  claim entry.rate == schedule.end
    or (entry.edge < schedule.size() and schedule.due(entry.edge) == entry.rate)

  if slot < schedule.size() {
    comes_from_an_edge(schedule, 2 * slot)
    comes_from_an_edge(schedule, 2 * slot + 1)
  }
}

spec fn Schedule.due_count(self) -> Int {
  claim result >= 0

  range_list(0, @size()).sum(edge => if @due(edge) == @end { 0 } else { 1 })
}

proof fn one_less_is_due(before: Schedule, after: Schedule, edge: Int) {
  require after.end == before.end, after.size() == before.size(), 0 <= edge < before.size()
  require before.due(edge) != before.end, after.due(edge) == after.end
  require every each in 0..before.size() { each == edge or after.due(each) == before.due(each) }

  claim after.due_count() < before.due_count()

  sum_differs_at(
    range_list(0, before.size()),
    edge,
    each => if before.due(each) == before.end { 0 } else { 1 },
    each => if after.due(each) == after.end { 0 } else { 1 },
  )
}
