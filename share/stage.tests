const deadline = Moment.epoch() + 1m

test "a break waits just for those who are still racing and aren't ready" {
  in_break = Stage.in_break(deadline, [1])
  expect in_break.is_break_waiting_for(0, true)
  expect not in_break.is_break_waiting_for(1, true) and not in_break.is_break_waiting_for(0, false)
  other = each(Stage.gathering, :running(deadline), :finished(deadline, [1, 2]))
  expect not other.is_break_waiting_for(0, true)
}

const left_and_lost: List<Placing> = [
  Placing { place: 2, had_left: true },
  Placing { place: 1, had_left: false },
]

test "a single race has its placings once it's over" {
  expect placings(each(Stage.gathering, :running(deadline)), [], seat => seat == 0).is_empty()
  expect placings(:finished(deadline, [2, 1]), [], seat => seat == 0) == [left_and_lost]
}

test "a cup has each finished round's placings once, whoever has left since" {
  round: Result = [Finish { place: 2, steps: 9, had_left: true }, Finish { place: 1, steps: 16 }]
  stage = each(Stage.running(deadline), :in_break(deadline, []), :finished(deadline, [2, 1]))
  expect placings(stage, [round, round], _ => true) == [left_and_lost, left_and_lost]
}
