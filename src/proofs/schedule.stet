part of schedule

spec fn holds_winner(slots: [Entry], slot: Int) -> Bool {
  0 <= slot
    and 2 * slot + 1 < slots.size
    and slots[slot] == earlier(slots[2 * slot], slots[2 * slot + 1])
}

proof fn root_is_earliest(schedule: Schedule, slot: Int) {
  require 1 <= slot < schedule.slots.size

  claim schedule.slots[1].rate.is_at_most(schedule.slots[slot].rate)

  if slot > 1 {
    root_is_earliest(schedule, slot / 2)
    order_is_transitive(
      schedule.slots[1].rate,
      schedule.slots[slot / 2].rate,
      schedule.slots[slot].rate,
    )
  }
}

proof fn comes_from_an_edge(schedule: Schedule, slot: Int) {
  require 1 <= slot < schedule.slots.size
  decreases schedule.slots.size - slot

  claim any edge in 0..schedule.size() { schedule.due(edge) == schedule.slots[slot].rate }

  if slot < schedule.size() {
    comes_from_an_edge(schedule, 2 * slot)
    comes_from_an_edge(schedule, 2 * slot + 1)
  }
}
