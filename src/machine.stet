// The controller's state machine, which moves one state per clock according to the mode bit.

pub type State =
  | reset
  | idle
  | select_a
  | load_a
  | shift_a
  | exit_a
  | pause_a
  | store_a
  | select_b
  | load_b
  | shift_b
  | exit_b
  | pause_b
  | store_b
  | select_run
  | run

// Where a clock leads with the mode bit clear, and with it set.
table exits(state: State) -> (State, State) {
  :reset      => (:idle, :reset)
  :idle       => (:idle, :select_a)
  :select_a   => (:load_a, :select_b)
  :load_a     => (:shift_a, :exit_a)
  :shift_a    => (:shift_a, :exit_a)
  :exit_a     => (:pause_a, :store_a)
  :pause_a    => (:pause_a, :shift_a)
  :store_a    => (:idle, :select_run)
  :select_b   => (:load_b, :select_run)
  :load_b     => (:shift_b, :exit_b)
  :shift_b    => (:shift_b, :exit_b)
  :exit_b     => (:pause_b, :store_b)
  :pause_b    => (:pause_b, :shift_b)
  :store_b    => (:idle, :select_run)
  :select_run => (:run, :reset)
  :run        => (:run, :idle)
}

// Returns the state after one clock.
pub fn next(state: State, mode: Bool) -> State {
  (if_clear, if_set) = exits(state)
  if mode { if_set } else { if_clear }
}

// Returns the state after a clock for each of `modes`.
pub spec fn walk(from: State, modes: [Bool]) -> State {
  last = modes.last() else return from
  next(walk(from, modes[..modes.size - 1]), last)
}

// Five steps with the mode bit set reach the reset state from any state.
claim every state: State { walk(state, [true, true, true, true, true]) == :reset }

expect State.all.size == 16
