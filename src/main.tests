// These tests run the real main on a simulated network and clock.
import server/scenarios { checkpoint, close, send_sigterm, write_bytes }

fn with_server(scenario: fn()) {
  scenarios.run(main, settings: ["--listen", "127.0.0.1:8090"], scenario)
}

// Sends text on the named connection, which stays open, and returns what arrives within a second.
fn send(connection: Str, text: Str) -> Text {
  write_bytes(connection, text, 1s).bytes().utf8_lossy()
}

test "clients share one controller" with scenarios {
  with_server(() => {
    expect send("ann", "job reset 01 00\n") == "done job=1 from=reset path=- end=select_a\n"
    expect send("bob", "job select_a 00 00\r\n") == "done job=2 from=select_a path=- end=shift_a\n"
  })
}

test "a job is told the path from where the last one ended" with scenarios {
  with_server(() => {
    expect send("ann", "job shift_a 10 00\n") == "done job=1 from=reset path=0100 end=pause_a\n"
    expect send("bob", "job shift_b - -\n") == "done job=2 from=pause_a path=11101100 end=shift_b\n"
  })
}

test "a refused line closes the connection, and the jobs behind it don't run" with scenarios {
  with_server(() => {
    reply = write_bytes("ann", "job reset 01 0\njob reset 0 0\n", 1s)
    expect reply.bytes()
      == "error length_mismatch MODES and INPUTS need one bit each for every step\n"
    expect reply.is_closed()
    expect send("bob", "job reset - -\n") == "done job=1 from=reset path=- end=reset\n"
  })
}

test "no step of a job runs until all of it has arrived" with scenarios {
  with_server(() => {
    expect send("ann", "job reset 01 00") == ""
    expect send("bob", "job reset - -\n") == "done job=1 from=reset path=- end=reset\n"

    close("ann")
    expect send("bob", "job reset - -\n") == "done job=2 from=reset path=- end=reset\n"
  })
}

test "a shutdown doesn't wait for an idle client" with scenarios {
  with_server(() => {
    expect send("ann", "job reset - -\n").starts_with("done job=1 ")
    since = checkpoint()
    send_sigterm()
    expect since.exit_codes() == [0]
    elapsed_ms = checkpoint().at - since.at
    expect elapsed_ms < 1000
  })
}
