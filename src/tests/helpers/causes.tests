// The ways in which a test gets the server to end a connection with an error.
import /src/protocol { Refusal }
import ./samples { held }

// Why the server ends a connection: what the client sends before and after its jobs, and its error.
pub table Cause | opening: Str | closing: Str     | error: Refusal {
  misspelled    | ""           | "job idel - -\n" | :unknown_state
  long_line     | ""           | "x"              | :too_long
  held_twice    | "hold 600\n" | "hold 5\n"       | :already_held
  overstayed    | "hold 1\n"   | ""               | :hold_expired
}

pub fn Cause.lines_around(self, jobs: Str) -> Text {
  @opening + jobs + @closing.repeat(if self is :long_line { 2_000_100 } else { 1 })
}

pub fn Cause.replies_around(self, reports: Str) -> Text {
  "{if @opening.is_empty() { "" } else { held }}{reports}{protocol.refusal_line(@error)}"
}
