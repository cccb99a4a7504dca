// Finds the shortest path between two states. It knows nothing of the machine but `machine.next`.
import ./machine { State, next, walk }

// Whether every clock moves to another state. One that stays might shift the chain or run the
// device.
pub spec fn never_stays(from: State, path: [Bool]) -> Bool {
  every at in 0..path.size {
    next(walk(from, path[..at]), path[at]) != walk(from, path[..at])
  }
}

// Whether the path keeps out of reset, which would wipe the device, on its way to somewhere else.
pub spec fn avoids_reset(from: State, path: [Bool]) -> Bool {
  every at in 1..path.size { walk(from, path[..at]) != :reset }
}

// Whether, of two equally long paths, `path` has the mode bit clear at their first difference.
pub spec fn wins_tie(path: [Bool], other: [Bool]) -> Bool {
  path.size == other.size and every at in 0..path.size {
    if path[..at] == other[..at] and path[at] != other[at] { not path[at] }
  }
}

// Returns the mode bits that lead from `from` to `to` in the fewest clocks.
pub fn shortest_path(from: State, to: State) -> List<Bool> {
  // It arrives, and no shorter path does.
  claim walk(from, result) == to
  claim every other: List<Bool> {
    if walk(from, other) == to { result.size <= other.size }
  } by {
    no_shortcut(from, other)
  }

  claim every other: List<Bool> {
    if walk(from, other) == to and other.size == result.size { wins_tie(result, other) }
  } by {
    tie_is_won(from, to, result, other)
  }

  claim never_stays(from, result) and avoids_reset(from, result)

  claim terminates
  claim never panics

  var path = List<Bool>(), state = from
  while state != to {
    invariant walk(from, path) == state
    invariant path.size + distance(state, to) == distance(from, to)
    invariant path.is_empty() or state == to or state != :reset
    invariant sets_only_when_needed(from, to, path)  // This is why it wins ties.
    decreases distance(state, to)

    mode = first_mode(state, to)
    path.push(mode)
    state = next(state, mode)
  }

  path
}

// Returns the mode bit that takes `from` one clock nearer to `to`.
fn first_mode(from: State, to: State) -> Bool {
  claim if from != to { distance(next(from, result), to) + 1 == distance(from, to) }
  claim if from != to and to != :reset { next(from, result) != :reset }
  claim if result { distance(next(from, false), to) >= distance(from, to) }

  distance(next(from, true), to) < distance(next(from, false), to)
}

// The fewest clocks that lead from `from` to `to`.
fn distance(from: State, to: State) -> u8 { distances[Int(to)][Int(from)] }

const distances: List<List<u8>> = State.all.map(distances_to)

// Returns each state's distance from `to`, by the Bellman-Ford algorithm.
fn distances_to(to: State) -> List<u8> {
  // No shortest path visits a state twice, so each is shorter than the number of states.
  unreached = u8(State.all.size)
  var found = State.all.map(state => if state == to { u8(0) } else { unreached })
  for _ in State.all {
    for state in State.all {
      onward = min(found[Int(next(state, false))], found[Int(next(state, true))])
      found[Int(state)] = min(found[Int(state)], onward + 1)
    }
  }

  found
}

// One clock adds at most one to a distance, so no path is shorter than the table says.
proof fn no_shortcut(from: State, modes: [Bool]) {
  claim distance(from, walk(from, modes)) <= modes.size
}

// Whether the path only sets the mode bit where clearing it wouldn't have led nearer to `to`.
spec fn sets_only_when_needed(from: State, to: State, path: [Bool]) -> Bool {
  every at in 0..path.size {
    if path[at] {
      distance(next(walk(from, path[..at]), false), to) + at >= distance(from, to)
    }
  }
}

// A path that clears the mode bit where `path` had to set it can't arrive as soon.
proof fn tie_is_won(from: State, to: State, path: [Bool], other: [Bool]) {
  require sets_only_when_needed(from, to, path)
  claim if walk(from, other) == to and other.size == path.size == distance(from, to) {
    wins_tie(path, other)
  }

  prove every at in 0..other.size {
    distance(next(walk(from, other[..at]), other[at]), walk(from, other)) < other.size - at
  } by {
    walk_in_two(from, other, at + 1)
    no_shortcut(walk(from, other[..at + 1]), other[at + 1..])
  }
}

proof fn walk_in_two(from: State, modes: [Bool], at: Int) {
  require 0 <= at <= modes.size
  claim walk(from, modes) == walk(walk(from, modes[..at]), modes[at..])
}
