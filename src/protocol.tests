// Reads a line from a connection that hasn't run a job.
fn parse_first(line: [u8]) -> Request { parse_request(line, last_end: none) }

test "a job pairs each mode bit with an input bit" {
  steps: List<Step> = [Step { mode: false, input: true }, Step { mode: true, input: true }]
  expect parse_first("job shift_a 01 11") == :job(Job { start: :shift_a, steps })
}

expect parse_first("job idle - -") == :job(Job { start: :idle, steps: [] })

expect parse_first("job nowhere 0 0") fails :unknown_state
expect parse_first("job nowhere - -") fails :unknown_state
expect parse_first("job idle 02 00") fails :bad_bits
expect parse_first("job idle 00 0-") fails :bad_bits
expect parse_first("job idle 00 0") fails :length_mismatch
expect parse_first("job idle - 0") fails :length_mismatch

test "a job may have a million steps, and no more" {
  most = "0".repeat(1_000_000)
  expect parse_first("job select_run {most} {most}") is :job(job) and job.steps.size == 1_000_000
  expect parse_first("job idle {most}0 {most}0") fails :too_long
}

test "the largest job's line is short enough to be read, whatever its start" {
  most = "0".repeat(1_000_000)
  for start in State.all {
    expect "job {start.name} {most} {most}".size <= max_line_size
  }

  expect "job continue {most} {most}".size <= max_line_size
}

test "continue stands for where the last job ended, and a named start doesn't" {
  last_end = each(State.all)
  expect parse_request("job continue 01 11", last_end) == parse_first("job {last_end.name} 01 11")
  expect parse_request("job run - -", last_end) == :job(Job { start: :run, steps: [] })
}

expect parse_first("job continue - -") fails :nothing_to_continue
expect parse_first("job continue 0 0") fails :nothing_to_continue

test "a malformed continue gets a named start's code, whoever sends it" {
  last_end: State? = each(none, :idle)
  start = each("continue", "idle")
  too_many = "0".repeat(1_000_001)
  expect parse_request("job {start} 012 000", last_end) fails :bad_bits
  expect parse_request("job {start} 0 02", last_end) fails :bad_bits
  expect parse_request("job {start} 0 00", last_end) fails :length_mismatch
  expect parse_request("job {start} {too_many} {too_many}", last_end) fails :too_long
  for line in ["job {start}", "job {start} 0", "job {start} 0 0 0", "{start} 0 0"] {
    expect parse_request(line, last_end) fails :bad_request
  }
}

test "any other word is an unknown state, even before bad bits" {
  last_end: State? = each(none, :idle)
  start = each("Continue", "CONTINUE", "continued", "cont")
  bits = each("- -", "2 00")
  expect parse_request("job {start} {bits}", last_end) fails :unknown_state
}

expect Refusal.unknown_state.explanation.words().has("continue")

expect parse_first("release") == :release
expect parse_first(" \trelease ") == :release
expect parse_first("  hold \t 10 ") == :hold(10)

test "a hold is for 1 to 600 seconds, in one to three digits" {
  for seconds in 0..1100 {
    for width in 1..=4 {
      line = "hold {seconds.zero_pad(width)}"
      if 1 <= seconds <= 600 and width <= 3 {
        expect parse_first(line) == :hold(seconds)
      } else {
        expect parse_first(line) fails :bad_request
      }
    }
  }
}

test "a line that's no request is refused" {
  line = each(
    "",
    "hold",
    "hold +5",
    "hold -5",
    "hold 1.5",
    "hold 1_0",
    "hold 5 5",
    "hold 5 5 5",
    "HOLD 5",
    "release now",
    "release 1 2 3",
    "job",
    "job idle 0",
    "job idle 0 0 0",
    "run idle 0 0",
    "JOB idle 0 0",
  )
  expect parse_first(line) fails :bad_request
}

expect parse_first([0xff]) fails :bad_request

expect reply_line(:held(:pause_a)) == "held state=pause_a\n"
expect reply_line(:released(12)) == "released jobs=12\n"

expect ["job", "hold", "release"].all(word => Refusal.bad_request.explanation.words().has(word))
