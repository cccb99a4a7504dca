// A slow, plain version of the server for tests to compare with. It's written from README.md, and
// calls none of the server's code.

// Each state, and where it leads with the mode bit 0 and 1.
const transitions = """
  reset idle reset
  idle idle select_a
  select_a load_a select_b
  load_a shift_a exit_a
  shift_a shift_a exit_a
  exit_a pause_a store_a
  pause_a pause_a shift_a
  store_a idle select_run
  select_b load_b select_run
  load_b shift_b exit_b
  shift_b shift_b exit_b
  exit_b pause_b store_b
  pause_b pause_b shift_b
  store_b idle select_run
  select_run run reset
  run run idle
  """

fn next_state(state: Str, mode: u8) -> Text {
  row = transitions.lines().first_where(line => line.starts_with("{state} "))
    else panic("no such state")
  row.words().list()[if mode == '0' { 1 } else { 2 }]
}

// A breadth-first search, which tries 0 before 1.
fn path_between(from: Str, to: Str) -> Text {
  var paths = Map<Text, Text>(), at = 0
  paths[from] = ""
  while not paths.has(to) {
    state = paths.keys()[at]
    path = paths.get(state) else panic("it's a key")
    for mode in "01".bytes {
      _ = paths.get_or_insert(next_state(state, mode), "{path}{Char(mode)}")
    }

    at += 1
  }

  paths.get(to) else panic("it was found")
}

pub data Model { state: Text = "reset", a: Int = 0, b: Int = 0, chain: Int = 0, jobs: Int = 0 }

// Returns the bit that was captured, or "".
fn Model.clock(edit self, mode: u8, input: u8) -> Text {
  before = copy @state
  @state = next_state(before, mode)
  match (before[..], @state[..]) {
    ("shift_a", "shift_a") | ("shift_b", "shift_b") => {
      bit = @chain % 2
      @chain = @chain / 2 + if input == '1' { 128 } else { 0 }
      return "{bit}"
    }
    ("run", "run") => @b = (@a + @b) % 256
    (_, "load_a") => @chain = @a
    (_, "load_b") => @chain = @b
    (_, "store_a") => @a = @chain
    (_, "store_b") => @b = @chain
    (_, "reset") => self = Model { jobs: @jobs }
    else => {}
  }

  ""
}

// Runs a valid request, and returns its reply.
pub fn Model.answer(edit self, request: Str) -> Text {
  ["job", start, modes, inputs] = request.words().list() else panic("not a job")
  from = copy @state
  path = path_between(from, start)

  var captured = ""
  for mode in path.bytes { captured.add(@clock(mode, '0')) }
  if modes != "-" {
    for at, mode in modes.bytes { captured.add(@clock(mode, inputs[at])) }
  }

  @jobs += 1
  "done job={@jobs} from={from} path={or_dash(path)} captured={or_dash(captured)} end={@state}\n"
}

// As `answer`, for a client that has been told `heard` so far. A `continue` declares the `end` in
// the reply to its last job.
fn Model.answer_after(edit self, heard: Str, request: Str) -> Text {
  bits = request.strip_prefix("job continue ") else return @answer(request)
  start = heard.words().filter_map(word => word.strip_prefix("end=")).last()
    else panic("nothing to continue")
  @answer("job {start} {bits}")
}

// Returns what each client is told, if they all send their lines ahead and are first queued in this
// order. A client whose lines end inside a hold is told `expired`.
pub fn take_turns(scripts: [List<Text>], expired: Str) -> List<Text> {
  var plain = Model {}, heard = List<Text>.filled(scripts.size, "")
  var unread = scripts.map(script => Deque.of(copy script))
  var queue = Deque.of(List.filled_by(scripts.size, at => at))
  while queue.pop_front() is some(client) {
    first = unread[client].pop_front() else continue
    queue.push_back(client)
    if first.starts_with("job ") {
      heard[client] += plain.answer_after(heard[client], first)
      continue
    }

    heard[client].add("held state={plain.state}\n")
    jobs_before = plain.jobs
    loop {
      line = unread[client].pop_front() else {
        heard[client].add(expired)
        break
      }

      if line == "release\n" {
        heard[client].add("released jobs={plain.jobs - jobs_before}\n")
        break
      }

      heard[client] += plain.answer_after(heard[client], line)
    }
  }

  heard
}

fn or_dash(bits: Str) -> Str {
  if bits.is_empty() { "-" } else { bits }
}

// Returns a request for a job. Three steps in four have the mode bit clear, so that jobs linger in
// the states that shift and run.
pub fn request_for(start: Str, steps: [u8]) -> Text {
  modes = steps.map(step => if step % 4 == 3 { "1" } else { "0" }).join("")
  inputs = steps.map(step => if step / 4 % 2 == 0 { "1" } else { "0" }).join("")
  "job {start} {or_dash(modes)} {or_dash(inputs)}\n"
}
