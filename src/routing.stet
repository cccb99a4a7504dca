// Finds the shortest path between two states. It knows nothing of the machine but `machine.next`.
import ./machine { State, next, walk }

// Returns the mode bits that lead from `from` to `to` in the fewest clocks. Where paths tie, it
// takes the one with the mode bit clear at the first clock where they differ.
pub fn shortest_path(from: State, to: State) -> List<Bool> {
  // It arrives, and no shorter path does.
  claim walk(from, result) == to
  claim every other: List<Bool> {
    if walk(from, other) == to { result.size <= other.size }
  } by {
    no_shortcut(from, other)
  }

  // It never stays in a state, where it might shift the chain or run the device.
  claim every at in 0..result.size {
    next(walk(from, result[..at]), result[at]) != walk(from, result[..at])
  }

  // It never wipes the device by going through reset on its way to somewhere else.
  claim every at in 1..result.size { walk(from, result[..at]) != :reset }

  claim terminates
  claim never panics

  var path = List<Bool>(), state = from
  while state != to {
    invariant walk(from, path) == state
    invariant path.size + distance(state, to) == distance(from, to)
    invariant path.is_empty() or state == to or state != :reset
    decreases distance(state, to)

    mode = first_mode(state, to)
    path.push(mode)
    state = next(state, mode)
  }

  path
}

// Returns the mode bit that takes `from` one clock nearer to `to`.
fn first_mode(from: State, to: State) -> Bool {
  claim if from != to { distance(next(from, result), to) + 1 == distance(from, to) }
  claim if from != to and to != :reset { next(from, result) != :reset }

  distance(next(from, true), to) < distance(next(from, false), to)
}

// The fewest clocks that lead from `from` to `to`.
fn distance(from: State, to: State) -> u8 { distances[Int(to)][Int(from)] }

const distances: List<List<u8>> = State.all.map(distances_to)

// Returns each state's distance from `to`, by the Bellman-Ford algorithm.
fn distances_to(to: State) -> List<u8> {
  // No shortest path visits a state twice, so each is shorter than the number of states.
  unreached = u8(State.all.size)
  var found = State.all.map(state => if state == to { u8(0) } else { unreached })
  for _ in State.all {
    for state in State.all {
      onward = min(found[Int(next(state, false))], found[Int(next(state, true))])
      found[Int(state)] = min(found[Int(state)], onward + 1)
    }
  }

  found
}

// One clock adds at most one to a distance, so no path is shorter than the table says.
proof fn no_shortcut(from: State, modes: [Bool]) {
  claim distance(from, walk(from, modes)) <= modes.size
}
