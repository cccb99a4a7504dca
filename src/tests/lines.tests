// How a connection's lines are read and refused. src/protocol.tests has the code for each bad line.
import server/scenarios { close, write_bytes }
import /src/main { ask, with_server }

test "no step of a job runs until all of it has arrived" with scenarios {
  with_server(() => {
    expect ask("ann", "job reset 01 00") == ""
    expect ask("bob", "job reset - -\n") == "done job=1 from=reset path=- captured=- end=reset\n"

    close("ann")
    expect ask("bob", "job reset - -\n") == "done job=2 from=reset path=- captured=- end=reset\n"
  })
}

test "a refused line closes the connection, and the jobs behind it don't run" with scenarios {
  with_server(() => {
    reply = write_bytes("ann", "job reset 01 0\njob reset 0 0\n", 1s)
    expect reply.bytes()
      == "error length_mismatch MODES and INPUTS need one bit each for every step\n"
    expect reply.is_closed()
    expect ask("bob", "job reset - -\n") == "done job=1 from=reset path=- captured=- end=reset\n"
  })
}

test "a line that's too long is refused after the replies to the jobs before it" with scenarios {
  with_server(() => {
    reply = write_bytes("ann", "job idle - -\njob idle {"0".repeat(2_001_000)}", 1s)
    expect reply.bytes()
      == "done job=1 from=reset path=0 captured=- end=idle\n"
        + "error too_long the job has too many steps\n"
    expect reply.is_closed()
  })
}
