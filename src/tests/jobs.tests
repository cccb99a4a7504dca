// What a job does on the shared controller, and what its client is told.
import server/scenarios
import /src/main { ask, with_server }
import ./helpers/samples { five_stored, held, store_five }

test "clients share one controller" with scenarios {
  with_server(() => {
    expect ask("ann", "job reset 01 00\n")
      == "done job=1 from=reset path=- captured=- end=select_a\n"
    expect ask("bob", "job select_a 00 00\r\n")
      == "done job=2 from=select_a path=- captured=- end=shift_a\n"
  })
}

test "a job is told the path from where the last one ended" with scenarios {
  with_server(() => {
    expect ask("ann", "job shift_a 10 00\n")
      == "done job=1 from=reset path=0100 captured=- end=pause_a\n"
    expect ask("bob", "job shift_b - -\n")
      == "done job=2 from=pause_a path=11101100 captured=- end=shift_b\n"
  })
}

test "a client that writes, runs and reads the device gets its sum" with scenarios {
  with_server(() => {
    // It stores 5 in register A, adds it to B three times, and reads 15, all lowest bit first.
    jobs = "{store_five}job run 000 000\njob shift_b 00000000 00000000\n"
    expect ask("ann", jobs).lines() == [
      "done job=1 from=reset path=0100 captured=00000000 end=store_a",
      "done job=2 from=store_a path=10 captured=- end=run",
      "done job=3 from=run path=11100 captured=11110000 end=shift_b",
    ]
  })
}

test "captured bits go only to the client whose job clocked them" with scenarios {
  with_server(() => {
    expect ask("ann", "job shift_a 00000000 11010010\n").contains(" captured=00000000 ")
    expect ask("bob", "job shift_a 000 000\n").contains(" captured=110 ")
    expect ask("ann", "") == ""
    expect ask("ann", "job shift_a 00000 00000\n").contains(" captured=10010 ")
    expect ask("bob", "") == ""
  })
}

test "an inserted path stores, even in a hold" with scenarios {
  read_back = "job shift_a 00000000 00000000\n"
  with_server(() => {
    expect ask("ann", "hold 10\n" + store_five) == held + five_stored
    expect ask("ann", read_back)
      == "done job=2 from=store_a path=0100 captured=10100000 end=shift_a\n"
    expect ask("ann", "job run - -\n") == "done job=3 from=shift_a path=1110 captured=- end=run\n"
    expect ask("ann", read_back) == "done job=4 from=run path=1100 captured=00000000 end=shift_a\n"
    expect ask("ann", "release\n") == "released jobs=4\n"
  })
}
