# Notes

## Open questions
- **Is it enough that a client's system has its replies, if the client hasn't read them yet?** The
  server can't tell that client from one that has read everything, which mustn't delay a shutdown or
  keep a newcomer out. So it may close the socket, and a later line then gets a reset. On Linux the
  client can still read its replies and the close, but its next send fails. Other systems may discard
  the replies. The alternative is to make shutdowns and newcomers wait for such clients.

## Rules that must always hold
1. My job starts in the state that I declared, whatever the job before it left behind.
2. The path that was inserted before my job is the one that I'm told, and no shorter one exists.
3. Five steps with the mode bit set reach the reset state from any state.
4. My job runs whole or not at all, with nobody else's steps between its first and its last.
5. Jobs and holds get their turns in the order in which they were queued, with a holder's jobs in its
   hold's turn.
6. I get every bit that my job captured, and no bit that another job captured. A reply that can't
   be delivered within the one-minute limits, or the 4 s of a shutdown, may be lost.
7. If I hold the controller, nobody else's job runs between my `held` and any job of mine that runs
   before my `released`.
8. Nobody can keep the controller beyond the time that they asked for, except to finish one job.
9. If I cut a job into pieces inside a hold, and send each after the first with `continue`, the pieces
   capture the same bits as the uncut job, and leave the controller and the device as it would.
10. A `continue` from a connection that has run no job clocks nothing and takes no job number.
11. Nothing that I send later costs me the reply to a job that ran, if I read within the time limits.
12. Nothing that I send after a refused line, or once my hold has expired, is carried out.
13. If I hang up, none of my lines is carried out unless all of my earlier ones were.

## Other rules
- The state table and the device in README.md are the lab's own.
- A job or a hold is queued when the server has read its whole line. A client may send lines ahead,
  but its next is only read once its last reply has been sent, so clients take turns.
- A client must read its replies as it goes. If it sends a whole batch first, only as much gets
  through as the system's socket buffers hold, which was three of the largest jobs in a trial.
- Nobody is disconnected for waiting in the queue, however long the holds ahead of them last. A
  client that hangs up while it waits keeps its place in the server until its turn comes.
- A hold's time counts from when it's granted. A job that the holder had queued when its hold ended
  still runs whole, before anyone else's. None of its later jobs runs.
- Once a hold's time is up, the holder's next line gets `hold_expired` whatever it says, even if it's
  a `release` that was sent in time but not yet read. A hold that has ended never expires later.
- A hold ends as soon as the server notices that its connection is ending, for any reason. A holder
  that only closes its sending side keeps it until its last line is answered, or its time is up.
- A job that has been queued runs even if its client hangs up, and then its bits go to nobody. A line
  with no line ending doesn't run.
- A client whose connection the server has ended keeps its place until its system has its replies,
  and sees the close within about 0.1 s of that. A slow sender that's told `busy` doesn't keep it.
- A client that goes on sending after it has everything has no place. But if more than 32 do so at
  once, the rest count toward a full server. With a limit of under 128 open files, a crowd of ended
  clients can make a newcomer wait for 4 s, or 16 s if they go on sending.
- After SIGTERM no more jobs are queued, even ones that were sent before it. Those in the queue go
  on being run and answered for 1 s, and any that are left then don't run. The connections are closed
  with no message. After 4 s the server stops regardless.
- SIGTERM ends a hold at once, and no more are granted. The holder and those waiting for a hold are
  closed with no message. So is a client whose hold had expired, if it hadn't been told yet.
- If a connection ends with no whole reply to a job, that job may or may not have run.
- Of two equally short paths, the one with mode 0 at the first difference is inserted.
- An inserted path is clocked like any other steps, with the input bit 0. So if it goes through a
  load or a store state, the device loads or stores, even in a hold.
- A job with no steps just moves the controller to its start.
- `continue` declares the `end` of this connection's last job, whatever has run since and whatever a
  `held` said. The job is then treated just as if it had named that state. So if another client has
  moved the controller, it gets the shortest path back, and isn't refused.
- `nothing_to_continue` is only for a well-formed line. It's given without waiting in the queue, and
  ends a hold as any refusal does.
- Lines end with LF or CR LF. Any run of spaces, tabs, form feeds or CRs separates words. A blank
  line is refused. So is one of over 2,000,064 bytes, as `too_long`, however few steps it has.
- A connection that begins as HTTP or TLS does is closed with no message.
- A client that is silent for a minute, or reads none of a waiting reply for a minute, is disconnected.
  That goes for a holder too.
- The server takes as many clients as its memory and open files have room for. When it's full, a new
  client is told `busy`, unless it can take the place of one that hasn't sent a request yet, or is
  very slow in sending one. Then that one is told `busy`. Each client counts as 20 MB. With under
  32 MB in all, a client with the largest job may have its connection reset.
- Nothing is saved. After a restart the controller is in `reset`, and jobs count from 1 again.
