// The lines that clients send and receive. README.md describes them.
import ./controller { Job, Report, Step }
import ./machine { State }

const max_steps = 1_000_000

// There's room for a job's two strings of bits, and for the words before them.
pub const max_line_size = 2 * max_steps + 64

// Stands for a string of no bits, so that no field is ever blank.
const no_bits = "-"

// Why a line was refused.
pub table Refusal | explanation: Str {
  bad_request     | "expected: job START MODES INPUTS"
  unknown_state   | "START isn't one of the sixteen states"
  bad_bits        | "MODES and INPUTS are strings of 0 and 1, or - for no steps"
  length_mismatch | "MODES and INPUTS need one bit each for every step"
  too_long        | "the job has too many steps"
  busy            | "the server has no room, so try again later"
}

// Reads `job START MODES INPUTS`.
pub fn parse_job(line: [u8]) -> Job fails Refusal {
  text = line.utf8() else fail Refusal.bad_request

  // The words are counted first, since a list of a million short ones would dwarf the line.
  if text.words().count() != 4 { fail Refusal.bad_request }
  ["job", start_name, modes, inputs] = text.words().list() else fail Refusal.bad_request
  start = State.from_name(start_name) else fail Refusal.unknown_state

  Job { start, steps: pair_up(parse_bits(modes), parse_bits(inputs)) }
}

// Whether `digits` has a 0 or a 1 for each of `bits`, in order.
spec fn spells(digits: [u8], bits: [Bool]) -> Bool {
  digits.size == bits.size and every at, bit in bits {
    digits[at] == if bit { '1' } else { '0' }
  }
}

fn parse_bits(word: Str) -> List<Bool> fails Refusal {
  claim if succeeds and word != no_bits { spells(word, result) }

  if word == no_bits { return [] }
  if not word.bytes.all(digit => digit is '0' | '1') { fail Refusal.bad_bits }
  word.bytes.map(digit => digit == '1')
}

fn pair_up(modes: [Bool], inputs: [Bool]) -> List<Step> fails Refusal {
  if modes.size != inputs.size { fail Refusal.length_mismatch }
  if modes.size > max_steps { fail Refusal.too_long }
  List.filled_by(modes.size, at => Step { mode: modes[at], input: inputs[at] })
}

pub fn report_line(report: Report) -> Text {
  inserted = "from={report.from.name} path={format_bits(report.path)}"
  "done job={report.number} {inserted} captured={format_bits(report.captured)} end={report.end.name}\n"
}

fn format_bits(bits: [Bool]) -> Text {
  claim if bits.is_empty() { result == no_bits } else { spells(result, bits) }

  if bits.is_empty() { return no_bits }
  var digits = ""
  for bit in bits {
    digits.push(if bit { '1' } else { '0' })
  }

  digits
}

pub fn refusal_line(refusal: Refusal) -> Text { "error {refusal.name} {refusal.explanation}\n" }
