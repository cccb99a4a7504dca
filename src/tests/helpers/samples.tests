// Requests and replies that many tests share.
import ../../model { Model }

// A drawn number that a test scales to a size or a time.
pub type Digit = u8 where it <= 9

pub const store_five = "job shift_a 0000000011 1010000000\n"
pub const five_stored = "done job=1 from=reset path=0100 captured=00000000 end=store_a\n"

// These four start and end in different states, so their replies show the order in which they ran.
pub const write_a = "job shift_a 0000000011 1011000100\n"
pub const write_b = "job shift_b 000011 100100\n"
pub const read_a = "job load_a 000000000 010101010\n"
pub const add_up = "job run 000 000\n"

pub const held = "held state=reset\n"
pub const expired = "error hold_expired the hold's time is up, so no more of its jobs run\n"
pub const busy = "error busy the server has no room, so try again later\n"

// A job that shifts `pattern` in again and again, and captures a bit on every step. A simulated
// client's system takes 32 KB that it hasn't read, and the server's holds 32 KB more. So a scan's
// size decides where the end of its reply waits.
pub fn scan(steps: Size, pattern: Str = "1") -> Text {
  "job shift_a {"0".repeat(steps)} {pattern.repeat(steps / pattern.size)}\n"
}

// What each client receives if these jobs and holds, each with its client's name, get their turns
// in this order.
pub fn replies_to(turns: [(Str, Str)]) -> Map<Text, Text> {
  var plain = Model {}, replies = Map<Text, Text>()
  for (name, request) in turns {
    reply = if request.starts_with("hold ") {
      "held state={plain.state}\n"
    } else {
      plain.answer(request)
    }

    replies.get_or_insert(name, "").add(reply)
  }

  replies
}

// One client's share of `replies_to`.
pub fn replies_for(name: Str, turns: [(Str, Str)]) -> Text {
  replies_to(turns).get(name) else panic("{name} has no turn")
}

// The reply to a job that's the server's first.
pub fn first_reply(job: Str) -> Text { replies_for("ann", [("ann", job)]) }
