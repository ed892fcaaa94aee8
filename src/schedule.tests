test "nothing is due at first" {
  expect Schedule(each(0, 1, 5), end: Rate(9)).next_rate() is none
}

const end = 6

type Whole = Int where 0 <= it <= end
type Step = set(u8, Whole) | take_due(Whole)

test "a schedule agrees with a plain list of rates" (steps: List<Step>) {
  edge_count = each(1, 2, 3, 7, 8)
  var schedule = Schedule(edge_count, Rate(end)), model = List.filled(edge_count, end)
  for step in steps {
    match step {
      :set(pick, rate) => {
        schedule.set(Int(pick) % edge_count, Rate(rate))
        model[Int(pick) % edge_count] = rate
      }
      :take_due(rate) => {
        var due = List<Size>()
        for edge in 0..edge_count {
          if model[edge] <= rate and model[edge] < end { due.push(edge) }
        }

        expect schedule.take_due(Rate(rate)).sorted() == due
        for edge in due { model[edge] = end }
      }
    }

    for edge, rate in model { expect schedule.rate_of(edge) == Rate(rate) }
    expect schedule.next_rate()?.numerator == model.filter(rate => rate < end).min()
  }
}
