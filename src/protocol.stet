// The lines that clients send and receive. README.md describes them.
import ./controller { Job, Report, Step }
import ./machine { State }

pub type Seconds = Int where 1 <= it <= 600

pub type Request = job(Job) | hold(Seconds) | release
pub type Reply = done(Report) | held(State) | released(jobs: Size)

const max_steps = 1_000_000

// There's room for a job's two strings of bits, and for the words before them.
pub const max_line_size = 2 * max_steps + 64

// Stands for a string of no bits, so that no field is ever blank.
const no_bits = "-"

// Why a line was refused.
pub table Refusal     | explanation: Str {
  bad_request         | "expected: job START MODES INPUTS, hold SECONDS (1 to 600) or release"
  unknown_state       | "START isn't one of the sixteen states, or the word continue"
  bad_bits            | "MODES and INPUTS are strings of 0 and 1, or - for no steps"
  length_mismatch     | "MODES and INPUTS need one bit each for every step"
  too_long            | "the job has too many steps"
  busy                | "the server has no room, so try again later"
  already_held        | "this connection already holds the controller"
  not_held            | "this connection doesn't hold the controller"
  hold_expired        | "the hold's time is up, so no more of its jobs run"
  nothing_to_continue | "this connection hasn't run a job yet"
}

// The digits of a field of bits, as it's written in a request.
spec fn digits_of(field: [u8]) -> [u8] {
  if field == "-" { [] } else { field }
}

// Whether these words ask for this job, with each mode bit beside the input bit at its position.
spec fn asks_for(words: [[u8]], last_end: State?, job: Job) -> Bool {
  words.size == 4
    and words[0] == "job"
    and (words[1] == job.start.name or (words[1] == "continue" and last_end == job.start))
    and spells(digits_of(words[2]), job.steps.map(step => step.mode))
    and spells(digits_of(words[3]), job.steps.map(step => step.input))
}

// Whether these words make this request, within the protocol's limits.
spec fn means(words: [[u8]], last_end: State?, request: Request) -> Bool {
  match request {
    :job(job) => asks_for(words, last_end, job) and job.steps.size <= 1_000_000
    :hold(seconds) => words.size == 2
      and words[0] == "hold"
      and words[1].size <= 3
      and words[1].parse_digits(10) == seconds
      and 1 <= seconds <= 600
    :release => words.size == 1 and words[0] == "release"
  }
}

// `last_end` is where the connection's last job ended, if it has run one.
pub fn parse_request(line: [u8], last_end: State?) -> Request fails Refusal {
  claim if succeeds { means(line.word_list(), last_end, result) }
  claim every request: Request {
    if means(line.word_list(), last_end, request) { succeeds }
  }

  text = line.utf8() else fail Refusal.bad_request

  // The words are counted first, since a list of a million short ones would dwarf the line.
  if text.words().count() > 4 { fail Refusal.bad_request }
  match text.words().list() {
    ["job", start, modes, inputs] => :job(parse_job(start, modes, inputs, last_end))
    ["hold", digits] => :hold(parse_seconds(digits) else fail Refusal.bad_request)
    ["release"] => :release
    else => fail Refusal.bad_request
  }
}

fn parse_seconds(digits: Str) -> Seconds? {
  if digits.size > 3 { return none }
  Seconds.of(try digits.parse_digits(10))
}

// A START of `continue` just stands for `last_end`, since another client may have moved the
// controller by the time the job runs.
fn parse_job(start_name: Str, modes: Str, inputs: Str, last_end: State?) -> Job fails Refusal {
  named = State.from_name(start_name)
  if named is none and start_name != "continue" { fail Refusal.unknown_state }

  // A malformed line gets the same code whether or not there's a job to continue.
  steps = pair_up(parse_bits(modes), parse_bits(inputs))
  start = named else last_end else fail Refusal.nothing_to_continue
  Job { start, steps }
}

// Whether `digits` has a 0 or a 1 for each of `bits`, in order.
spec fn spells(digits: [u8], bits: [Bool]) -> Bool {
  digits.size == bits.size and every at, bit in bits {
    digits[at] == if bit { '1' } else { '0' }
  }
}

fn parse_bits(word: Str) -> List<Bool> fails Refusal {
  claim if succeeds { spells(digits_of(word), result) }
  claim succeeds == every digit in digits_of(word) { digit is '0' | '1' }

  if word == no_bits { return [] }
  if not word.bytes.all(digit => digit is '0' | '1') { fail Refusal.bad_bits }
  word.bytes.map(digit => digit == '1')
}

fn pair_up(modes: [Bool], inputs: [Bool]) -> List<Step> fails Refusal {
  if modes.size != inputs.size { fail Refusal.length_mismatch }
  if modes.size > max_steps { fail Refusal.too_long }
  List.filled_by(modes.size, at => Step { mode: modes[at], input: inputs[at] })
}

// A field of bits, as it's written in a reply.
spec fn field_for(bits: [Bool]) -> [u8] {
  if bits.is_empty() {
    "-"
  } else {
    bits.map(bit => if bit { u8('1') } else { u8('0') })
  }
}

pub fn reply_line(reply: Reply) -> Text {
  claim result.bytes == match reply {
    :done(report) => report_line(report).bytes
    :held(state) => "held state=".bytes + state.name.bytes + "\n".bytes
    :released(jobs) => "released jobs=".bytes + signed_decimal(jobs) + "\n".bytes
  }

  claim result.bytes.count_of('\n') == 1

  match reply {
    :done(report) => report_line(report)
    :held(state) => "held state={state.name}\n"
    :released(jobs) => "released jobs={jobs}\n"
  }
}

pub fn report_line(report: Report) -> Text {
  claim result.bytes
    == "done job=".bytes
      + signed_decimal(report.number)
      + " from=".bytes
      + report.from.name.bytes
      + " path=".bytes
      + field_for(report.path)
      + " captured=".bytes
      + field_for(report.captured)
      + " end=".bytes
      + report.end.name.bytes
      + "\n".bytes

  // A reply is never two lines, or its client would take the second for its next job's reply.
  claim result.bytes.count_of('\n') == 1

  inserted = "from={report.from.name} path={format_bits(report.path)}"
  "done job={report.number} {inserted} captured={format_bits(report.captured)} end={report.end.name}\n"
}

fn format_bits(bits: [Bool]) -> Text {
  claim result.bytes == field_for(bits)

  if bits.is_empty() { return no_bits }
  var digits = ""
  for bit in bits {
    digits.push(if bit { '1' } else { '0' })
  }

  digits
}

pub fn refusal_line(refusal: Refusal) -> Text { "error {refusal.name} {refusal.explanation}\n" }
