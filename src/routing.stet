// Finds the shortest path between two states. It knows nothing of the machine but `machine.next`.
import ./machine { State, next }

// Returns the mode bits that lead from `from` to `to` in the fewest clocks. Where paths tie, it
// takes the one with the mode bit clear at the first clock where they differ.
pub fn shortest_path(from: State, to: State) -> List<Bool> {
  var path = List<Bool>(), state = from
  while state != to {
    mode = distance(next(state, true), to) < distance(next(state, false), to)
    path.push(mode)
    state = next(state, mode)
  }

  path
}

// The fewest clocks that lead from `from` to `to`.
fn distance(from: State, to: State) -> u8 { distances[Int(to)][Int(from)] }

const distances: List<List<u8>> = State.all.map(distances_to)

// Returns each state's distance from `to`, by the Bellman-Ford algorithm.
fn distances_to(to: State) -> List<u8> {
  // No shortest path visits a state twice, so each is shorter than the number of states.
  unreached = u8(State.all.size)
  var found = State.all.map(state => if state == to { u8(0) } else { unreached })
  for _ in State.all {
    for state in State.all {
      onward = min(found[Int(next(state, false))], found[Int(next(state, true))])
      found[Int(state)] = min(found[Int(state)], onward + 1)
    }
  }

  found
}
