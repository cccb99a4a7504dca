// Tries every string of mode bits, the shortest first, and those of one length in binary order.
fn first_path_found(from: State, to: State) -> List<Bool> {
  for length in 0..16 {
    for number in 0..(1 << length) {
      modes = List.filled_by(length, at => ((number >> (length - 1 - at)) & 1) == 1)
      var state = from
      for mode in modes { state = next(state, mode) }
      if state == to { return modes }
    }
  }

  panic("{to} can't be reached from {from}")
}

test "every path is the first that an exhaustive search finds" {
  for from in State.all {
    for to in State.all { expect shortest_path(from, to) == first_path_found(from, to) }
  }
}

expect shortest_path(:shift_a, :shift_a).is_empty()
expect shortest_path(:reset, :shift_a) == [false, true, false, false]

// Going through reset would be just as short.
expect shortest_path(:select_run, :idle) == [false, true]
