# Notes

## Rules that must always hold
1. My job starts in the state that I declared, whatever the job before it left behind.
2. The path that was inserted before my job is the one that I'm told, and no shorter one exists.
3. Five steps with the mode bit set reach the reset state from any state.
4. My job runs whole or not at all, with nobody else's steps between its first and its last.
5. Jobs and holds get their turns in the order in which they were queued, with a holder's jobs in its
   hold's turn.
6. I get every bit that my job captured, whatever I send later, and no bit that another job captured.
   A reply may only be lost if it can't be delivered, or I don't read it, within the one-minute
   limits or the 4 s of a shutdown.
7. If I hold the controller, nobody else's job runs between my `held` and any job of mine that runs
   before my `released`.
8. Nobody can keep the controller beyond the time that they asked for, except to finish one job.
9. If I cut a job into pieces inside a hold, and send each after the first with `continue`, the pieces
   capture the same bits as the uncut job, and leave the controller and the device as it would.
10. A `continue` from a connection that has run no job clocks nothing and takes no job number.
11. None of my lines is carried out unless all of my earlier ones were, even if I hang up. Nothing that
    I send after a refused line, or once my hold has expired, is carried out.

## Other rules
These are the ones that neither SPEC.md nor README.md gives.

### Lines
- Lines end with LF or CR LF, and one with no ending doesn't run. Any run of spaces, tabs, form feeds
  or CRs separates words.
- A line that's blank or isn't UTF-8 gets `bad_request`. One of over 2,000,064 bytes gets `too_long`,
  however few steps it has. Only a well-formed line gets `nothing_to_continue`.
- A connection that begins as HTTP or TLS does is closed with no message.

### The queue
- A job or a hold is queued when the server has read its whole line. A client's next line is only read
  once its last reply has been sent, so clients take turns. If one sends a whole batch before it reads,
  only as much gets through as the socket buffers hold, which was three of the largest jobs in a trial.
- A client that hangs up while it waits keeps its place in the server until its turn comes. Its queued
  job still runs, and the bits go to nobody.
- If a connection ends with no whole reply to a job, that job may or may not have run.

### Holds
- Once a hold's time is up, the holder's next line gets `hold_expired` whatever it says, even if it's
  a `release` that was sent in time but not yet read. A hold that has ended never expires later.
- A holder that only closes its sending side keeps its hold until its last line is answered, or its
  time is up.

### A full server
- The server takes as many clients as its memory and open files have room for. Each counts as 20 MB.
  With under 32 MB in all, a client with the largest job may have its connection reset.
- When it's full, a new client is told `busy`, unless it can take the place of one that hasn't sent a
  request yet, or is very slow in sending one. Then that one is told `busy`, and doesn't keep its place.
- Any other client whose connection the server has ended keeps its place until its system has its
  replies, and sees the close within about 0.1 s of that. If more than 32 go on sending after that,
  the rest count toward a full server.
- With a limit of under 128 open files, a crowd of ended clients can make a newcomer wait for 4 s, or
  16 s if they go on sending.

### A shutdown
- A line that was sent before SIGTERM, but not yet queued, isn't carried out. A client whose hold had
  expired, and that hadn't been told yet, is closed with no message.
