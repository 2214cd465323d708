type Shift = Int where 0 <= it <= 40
type Step = add(further: u8, shift: Shift) | take_one | clear

test "hands out what a sorted list would" (steps: List<Step>) {
  var frontier = Frontier(arrives_sorted: false), waiting = List<Visit>(), last = 0
  for i, step in steps {
    match step {
      :add(further, shift) => {
        visit = Visit { distance: last + (Int(further) << shift), router: Router(i) }
        frontier.add(visit)
        waiting.push(visit)
      }
      :take_one => {
        taken = frontier.take_nearest()
        expect taken?.distance == waiting.map(visit => visit.distance).min()
        if taken is some(visit) {
          _ = waiting.remove(waiting.find(visit) else panic("it was never added"))
          last = visit.distance
        }
      }
      :clear => {
        frontier.clear()
        waiting.clear()
        last = 0
      }
    }
  }

  for distance in waiting.map(visit => visit.distance).sorted() {
    expect frontier.take_nearest()?.distance == distance
  }

  expect frontier.take_nearest() is none
}
