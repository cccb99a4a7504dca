import ./model { Model, request_for }
import ./protocol

fn expect_agreement(requests: [Text]) {
  var controller = Controller.new(), plain = Model {}
  for request in requests {
    :job(job) = protocol.parse_request(request, last_end: none) else panic("not a job")
    report = controller.run(job)
    expect protocol.report_line(report) == plain.answer(request)
  }
}

test "any series of jobs gets the plain model's replies" (jobs: List<(State, List<u8>)>) {
  expect_agreement(jobs.map(((start, steps)) => request_for(start.name, steps)))
}

test "every clock leaves the device as the plain model does" {
  start = each(State.all)
  mode = each("0", "1")
  reading = each("shift_a", "shift_b", "store_a", "store_b")

  // A and B get values whose sum overflows. Then the chain and a register are read back.
  expect_agreement([
    "job shift_a 0000000011 1011000100",
    "job shift_b 0000000011 0110101100",
    "job {start.name} {mode} 1",
    "job {reading} - -",
    "job shift_a 00000000 00000000",
    "job shift_b 00000000 00000000",
  ])
}
