// How a connection's lines are read and refused. src/protocol.tests has the code for each bad line.
import server/scenarios { close, write_bytes }
import /src/main { ask, expect_refusal, with_server }

test "no step of a job runs until all of it has arrived" with scenarios {
  with_server(() => {
    expect ask("ann", "job reset 01 00") == ""
    expect ask("bob", "job reset - -\n") == "done job=1 from=reset path=- captured=- end=reset\n"

    close("ann")
    expect ask("bob", "job reset - -\n") == "done job=2 from=reset path=- captured=- end=reset\n"
  })
}

test "a refused line closes the connection, and the jobs behind it don't run" with scenarios {
  with_server(() => {
    reply = write_bytes("ann", "job reset 01 0\njob reset 0 0\n", 1s)
    expect reply.bytes()
      == "error length_mismatch MODES and INPUTS need one bit each for every step\n"
    expect reply.is_closed()
    expect ask("bob", "job reset - -\n") == "done job=1 from=reset path=- captured=- end=reset\n"
  })
}

test "a line that's too long is refused after the replies to the jobs before it" with scenarios {
  with_server(() => {
    reply = write_bytes("ann", "job idle - -\njob idle {"0".repeat(2_001_000)}", 1s)
    expect reply.bytes()
      == "done job=1 from=reset path=0 captured=- end=idle\n"
        + "error too_long the job has too many steps\n"
    expect reply.is_closed()
  })
}

const reset_first = "done job=1 from=reset path=- captured=- end=reset\n"
const idle_first = "done job=1 from=reset path=0 captured=- end=idle\n"

test "any ASCII spaces separate words, and a blank line is refused" with scenarios {
  with_server(() => {
    expect ask("ann", "\tjob  idle\u{c}-\r- \r\n") == idle_first
    expect_refusal("ann", "\n", "bad_request")
  })
}

test "a line may have 2,000,064 bytes, and no more, however few steps it has" with scenarios {
  with_server(() => {
    expect ask("ann", "job idle - -".pad_end(2_000_064) + "\n") == idle_first
    expect_refusal("ann", "job idle - -".pad_end(2_000_065) + "\n", "too_long")
  })
}

test "a line has to be UTF-8, and only its ASCII spaces separate words" with scenarios {
  with_server(() => {
    expect_refusal("ann", concat(["job idle ", [0xff, ' ', 0xff], "\n"]), "bad_request")
    expect_refusal("bob", "job idle é é\n", "bad_bits")
    expect_refusal("cat", "job\u{a0}idle - -\n", "bad_request")
    expect ask("dan", "job reset - -\n") == reset_first
  })
}

test "HTTP is closed with no message as a first line, and refused as a later one" with scenarios {
  with_server(() => {
    reply = write_bytes("ann", "GET / HTTP/1.1\r\n", 1s)
    expect reply.is_closed() and reply.bytes().is_empty()
    expect ask("bob", "job reset - -\n") == reset_first
    expect_refusal("bob", "GET / HTTP/1.1\r\n", "bad_request")
  })
}
