# Shared scan controller server

A TCP server where many test clients queue jobs on one simulated scan controller. Before each job,
it clocks in the shortest path to the state that the job declared. Then it runs the job whole, and
tells that client what it inserted and which bits the job captured.

    stet build
    tmp/main --listen 127.0.0.1:9000

There's no sign-in, so listen only where the lab's own programs can reach.

## The protocol
A client sends one line for each job, and gets one line back for each, in the same order.

    job START MODES INPUTS
    done job=NUMBER from=STATE path=BITS captured=BITS end=STATE

MODES and INPUTS have one bit for each step, first step first: the mode bit, and the bit that's
offered to the scan chain. A job has up to 1,000,000 steps, and `-` stands for no bits. In the
reply, `job` counts all clients' jobs from 1, `from` is where the controller was, `path` has the
mode bits that were inserted, and `end` is where the job left it.

This stores 5 in register A, adds it to B three times, and reads 15 back. In bash:

    exec 3<>/dev/tcp/127.0.0.1/9000
    echo 'job shift_a 0000000011 1010000000' >&3
    echo 'job run 000 000' >&3
    echo 'job shift_b 00000000 00000000' >&3
    head -n 3 <&3

It prints:

    done job=1 from=reset path=0100 captured=00000000 end=store_a
    done job=2 from=store_a path=10 captured=- end=run
    done job=3 from=run path=11100 captured=11110000 end=shift_b

Another client's job may run between two of yours and change the device, so put steps that depend
on each other in one job.

A client may send jobs ahead, but it has to read its replies as it goes. The server reads no more
from it while they're backed up, and drops the jobs that it hasn't queued yet if the client hangs up.

A job that's refused doesn't run. The client gets `error CODE EXPLANATION`, and the connection is
closed. The codes are `bad_request`, `unknown_state`, `bad_bits`, `length_mismatch`, `too_long` and
`busy`.

## The machine
This table and the device behind it are stand-ins for the lab's own (see NOTES.md). The device has
two 8-bit registers, A and B, and an 8-bit scan chain. Everything starts at zero, in `reset`. The
rows with `x` stand for two states each, one for `a` and one for `b`.

| State | Mode 0 | Mode 1 | What the device does |
|-|-|-|-|
| `reset` | `idle` | `reset` | Entering clears both registers and the chain |
| `idle` | `idle` | `select_a` | |
| `select_a` | `load_a` | `select_b` | |
| `select_b` | `load_b` | `select_run` | |
| `load_x` | `shift_x` | `exit_x` | Entering copies the register to the chain |
| `shift_x` | `shift_x` | `exit_x` | Staying captures the chain's lowest bit, and shifts the input in at the top |
| `exit_x` | `pause_x` | `store_x` | |
| `pause_x` | `pause_x` | `shift_x` | |
| `store_x` | `idle` | `select_run` | Entering copies the chain to the register |
| `select_run` | `run` | `reset` | |
| `run` | `run` | `idle` | Staying adds A to B, modulo 256 |

## What's proved
About the machine and one job, for the table in src/machine.stet:
- Five steps with the mode bit set reach `reset` from any state.
- The path in a job's report leads from the controller's current state to the job's start, and no
  shorter path exists. One is always found. Of equally short paths, it's the one with mode 0 at the
  first difference.
- That path never stays in a state, and never goes through `reset` on its way elsewhere.
- Running a job clocks that path, then all of the job's steps in order, and nothing else.
- A job's report has exactly the bits that its steps captured. The inserted path captures none.

About the lines, once one has been read:
- A line that's accepted gives the start that it names, and pairs each mode bit with the input bit
  at the same position. Every well-formed job of up to 1,000,000 steps is accepted, and no longer
  one.
- A report is written as exactly one line, with each field in its place.

About a connection:
- A job is only queued for the line that was just read, and only once. None is queued after the
  connection has seen that the server is shutting down.
- Before the next line is read, a reply is handed over for sending. It's the report that the queue
  returned for that line's job, or the refusal if the line isn't a job.
- Every report that the queue returns is handed over, and none is still held back when that client's
  next job is queued.
- While it's being served, only whole lines are read from it, and only those replies are written.

About the two ends of the queue:
- Only connections queue jobs, and each goes into the queue once, unchanged.
- Only the queue's task runs jobs. Each one that it's handed is run once, unchanged, and answered
  with that run's report.

The proofs stop at the sockets and at the queue itself, which is a library's mailbox and
`job_queue.serve`. They don't say that the queue keeps its order, hands each job over once or returns
the right report, or that a reply arrives. Those are tested.

## What's only tested
- What a single clock does: that the table and the device are as described above. They're compared
  with a separate plain model.
- Splitting a client's bytes into lines, that the largest job fits in one, and which code a refused
  line gets.
- That jobs run one at a time on one controller, and that each report goes to the client that sent
  the job. Simulated clients race, split their lines, hang up and stop reading, and a hundred real
  ones run against the built server.
- That jobs which wait together run in the order they were queued, and that clients take turns when
  one has sent far ahead.
- That a refused line closes the connection.
- That a shutdown runs the waiting jobs for a second, starts none after that, and answers those that
  ran. That's simulated under generated loads, and thirty real clients send back to back. Replies
  that can't be delivered in its 4 s are lost (see NOTES.md).
- The `busy` reply when there's no room for another connection, and the one-minute limits on silence
  and on unread replies.
- That a server with 128 MB takes only as many clients as can all run the largest jobs at once.
