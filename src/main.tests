// These tests run the real main on a simulated network and clock.
import server/scenarios { checkpoint, close, send_sigterm, write_bytes }

fn with_server(scenario: fn()) {
  scenarios.run(main, settings: ["--listen", "127.0.0.1:8090"], scenario)
}

// Sends text on the named connection, which stays open, and returns what arrives within a second.
fn send(connection: Str, text: Str) -> Text {
  write_bytes(connection, text, 1s).bytes().utf8_lossy()
}

test "clients share one controller" with scenarios {
  with_server(() => {
    expect send("ann", "job reset 01 00\n")
      == "done job=1 from=reset path=- captured=- end=select_a\n"
    expect send("bob", "job select_a 00 00\r\n")
      == "done job=2 from=select_a path=- captured=- end=shift_a\n"
  })
}

test "a job is told the path from where the last one ended" with scenarios {
  with_server(() => {
    expect send("ann", "job shift_a 10 00\n")
      == "done job=1 from=reset path=0100 captured=- end=pause_a\n"
    expect send("bob", "job shift_b - -\n")
      == "done job=2 from=pause_a path=11101100 captured=- end=shift_b\n"
  })
}

test "a client that writes, runs and reads the device gets its sum" with scenarios {
  with_server(() => {
    // It stores 5 in register A, adds it to B three times, and reads 15, all lowest bit first.
    jobs = "job shift_a 0000000011 1010000000\njob run 000 000\njob shift_b 00000000 00000000\n"
    expect send("ann", jobs).lines() == [
      "done job=1 from=reset path=0100 captured=00000000 end=store_a",
      "done job=2 from=store_a path=10 captured=- end=run",
      "done job=3 from=run path=11100 captured=11110000 end=shift_b",
    ]
  })
}

test "captured bits go only to the client whose job clocked them" with scenarios {
  with_server(() => {
    expect send("ann", "job shift_a 00000000 11010010\n").contains(" captured=00000000 ")
    expect send("bob", "job shift_a 000 000\n").contains(" captured=110 ")
    expect send("ann", "") == ""
    expect send("ann", "job shift_a 00000 00000\n").contains(" captured=10010 ")
    expect send("bob", "") == ""
  })
}

test "a refused line closes the connection, and the jobs behind it don't run" with scenarios {
  with_server(() => {
    reply = write_bytes("ann", "job reset 01 0\njob reset 0 0\n", 1s)
    expect reply.bytes()
      == "error length_mismatch MODES and INPUTS need one bit each for every step\n"
    expect reply.is_closed()
    expect send("bob", "job reset - -\n") == "done job=1 from=reset path=- captured=- end=reset\n"
  })
}

test "no step of a job runs until all of it has arrived" with scenarios {
  with_server(() => {
    expect send("ann", "job reset 01 00") == ""
    expect send("bob", "job reset - -\n") == "done job=1 from=reset path=- captured=- end=reset\n"

    close("ann")
    expect send("bob", "job reset - -\n") == "done job=2 from=reset path=- captured=- end=reset\n"
  })
}

test "a shutdown doesn't wait for an idle client" with scenarios {
  with_server(() => {
    expect send("ann", "job reset - -\n").starts_with("done job=1 ")
    since = checkpoint()
    send_sigterm()
    expect since.exit_codes() == [0]
    elapsed_ms = checkpoint().at - since.at
    expect elapsed_ms < 1000
  })
}
