# Notes

## Open questions
- **What is the lab's state table?** SPEC.md says that the machine has sixteen states and that five
  set mode bits reset it, but doesn't give its transitions. The table in src/machine.stet is a
  stand-in with those properties, and the lab's own should replace it. Paths are worked out from the
  table, but src/device.stet, the tests' model and README.md name its states too. The proofs
  also promise that no inserted path goes through `reset`, which SPEC.md doesn't ask for. If one of
  the lab's shortest paths does, that promise has to go, and the path will wipe the device.
- **What is on the other end of the scan chain?** SPEC.md doesn't say which clocks capture a bit, or
  what the bit is. The simulated device is a stand-in too.
- **When is a job queued?** Here it's when the server reads it, and it reads one job of each client
  at a time. So if Ann sends fifty jobs and then Bob sends one, Bob's may run second. The alternative
  is strict order of arrival, in which Bob waits for all fifty, and the server has to hold them.
- **May a client send a whole batch before it reads anything?** Only as much as the system's socket
  buffers hold. In a trial, three of the largest jobs were fine. With four, the client and the server
  waited for each other, and after a minute the client was disconnected and lost its first job's
  bits. The alternative is to buffer a stated amount for each client, and so to take fewer clients.
  With 32 MB each and no fewer clients, a 512 MB server ran short and cut off half of its 26.
- **Is a minute long enough?** SPEC.md has no time limits. A test program that pauses for over a
  minute has to connect again, and loses a long reply that it hadn't read. With no limit, a client
  that had vanished would keep its place.
- **How long may a shutdown take?** SPEC.md doesn't say, so it gets 4 s, and jobs only start in the
  first of them. Rule 6 holds for the replies that can be delivered in the rest. A client that stops
  reading loses its reply. So, rarely, may one of over a thousand that are all still sending the
  largest jobs. A longer time would let one stalled client hold up a restart for longer.

## Rules that must always hold
1. My job starts in the state that I declared, whatever the job before it left behind.
2. The path that was inserted before my job is the one that I'm told, and no shorter one exists.
3. Five steps with the mode bit set reach the reset state from any state.
4. My job runs whole or not at all, with nobody else's steps between its first and its last.
5. Jobs run in the order in which they were queued.
6. I get every bit that my job captured, and no bit that another job captured.

## Other rules
- A job is queued when the server has read its whole line. A client may send jobs ahead, but its
  next line is only read once its last job's reply has been sent, so clients take turns.
- A job that has been queued runs even if its client hangs up, and then its bits go to nobody. A
  client that only closes its sending side has all of its jobs run and answered. A line with no line
  ending doesn't run.
- After SIGTERM no more jobs are queued, even ones that were sent before it. Those in the queue go
  on being run and answered for 1 s, and any that are left then don't run. The connections are closed
  with no message. After 4 s the server stops regardless.
- If a connection ends with no whole reply to a job, that job may or may not have run.
- Of two equally short paths, the one with mode 0 at the first difference is inserted.
- An inserted path is clocked like any other steps, with the input bit 0. So if it goes through a
  load or a store state, the device loads or stores.
- A job with no steps just moves the controller to its start.
- Lines end with LF or CR LF. Any run of spaces, tabs, form feeds or CRs separates words. A blank
  line is refused. So is one of over 2,000,064 bytes, as `too_long`, however few steps it has.
- A connection that begins as HTTP or TLS does is closed with no message.
- A client that is silent for a minute, or reads none of a waiting reply for a minute, is disconnected.
  Reading is only noticed in large steps, so 1 KB a second can count as none.
- The server takes as many clients as its memory and open files have room for. When it's full, a new
  client is told `busy`, unless it can take the place of one that hasn't sent a job yet, or is very
  slow in sending one. Then that one is told `busy`. Each client counts as 20 MB. With under 32 MB
  in all, a client with the largest job may have its connection reset.
- Nothing is saved. After a restart the controller is in `reset`, and jobs count from 1 again.
