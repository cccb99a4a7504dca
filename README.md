# Shared scan controller server

This TCP server lets many test programs share one simulated scan controller. The controller walks a
[sixteen-state machine](#the-machine), one state per clock. A test sends a *job*, which is a list of
bit steps and the state in which they have to start. The job before it may have left the controller
anywhere, so the server first clocks in the shortest path to that state. Then it runs the job whole,
and tells that client what it inserted and which bits the job captured. A client can also *hold* the
controller for a whole test, so that nobody else's job runs between its own.

## Running a test
Build the server and start it. It runs until it gets SIGTERM or Ctrl-C.

    stet build
    tmp/main --listen 127.0.0.1:9000

This test holds the controller, resets the device, stores 5 in register A, adds it to B three times,
and reads 15 back, lowest bit first. Run it in bash, in a second terminal:

    exec 3<>/dev/tcp/127.0.0.1/9000
    echo 'hold 10' >&3
    echo 'job reset - -' >&3
    echo 'job shift_a 0000000011 1010000000' >&3
    echo 'job run 000 000' >&3
    echo 'job shift_b 00000000 00000000' >&3
    echo 'release' >&3
    head -n 6 <&3

On a fresh server, it prints:

    held state=reset
    done job=1 from=reset path=- captured=- end=reset
    done job=2 from=reset path=0100 captured=00000000 end=store_a
    done job=3 from=store_a path=10 captured=- end=run
    done job=4 from=run path=11100 captured=11110000 end=shift_b
    released jobs=4

There's no sign-in, so listen only where the lab's own programs can reach. Nothing is saved, so after
a restart the controller is in `reset`, and jobs count from 1 again. The server exits with code 2 if
an option is missing or wrong, and with code 1 if it can't listen at the address.

## The protocol
A client sends one line for each request, and gets one line back for each, in the same order.

| Request | Reply |
|-|-|
| `job START MODES INPUTS` | `done job=NUMBER from=STATE path=BITS captured=BITS end=STATE` |
| `hold SECONDS` | `held state=STATE` |
| `release` | `released jobs=COUNT` |

START is a state's name, or the word [`continue`](#cutting-a-job-into-pieces).
MODES and INPUTS have one bit for each step, first step first: the mode bit, and the bit that's
offered to the scan chain. A job has up to 1,000,000 steps, and `-` stands for no bits. In the
reply, `job` counts all clients' jobs from 1, `from` is where the controller was, `path` has the
mode bits that were inserted, and `end` is where the job left it.

A job with no steps just moves the controller to its start. An inserted path is clocked like any other
steps, with the input bit 0. So if it goes through a load or a store state, the device loads or stores,
even in a hold. Outside a hold, another client's job may also run between two of yours and change the
device.

A client may send requests ahead, but it has to read its replies as it goes. The server reads no more
from it while they're backed up.

### Holds
A `hold` waits in the queue as a job does, and `held` says where the controller is when its turn
comes. From then on only the holder's jobs run. Other clients wait, and go on in their queued order
when the hold ends. `released` says how many jobs ran in it. Neither request clocks anything or takes
a job number, and a client that holds again goes to the back.

A hold also ends in these ways. A job that the holder has already queued still runs whole, before
anyone else's.
- **Its time is up.** SECONDS is 1 to 600, in one to three digits, and counts from when the hold is
  granted. After the replies to its jobs that ran, the holder is sent `hold_expired` without having
  to ask, and is disconnected. None of its later jobs runs.
- **Its connection ends,** for any reason. The hold is over as soon as the server notices. A client
  that's silent for a minute is disconnected, even in a longer hold.
- **The server gets SIGTERM.** The holder, and clients waiting for a hold, are closed with no message.

### Cutting a job into pieces
`job continue MODES INPUTS` starts in the state where this connection's last job ended, which is the
`end` in that job's reply. You needn't wait for that reply, so a long job can be cut anywhere and its
pieces sent ahead. In all else it's an ordinary job. A `hold` or a `release` doesn't change which job
was the last, and a connection that hasn't run one is refused at once with `nothing_to_continue`.

This scan shifts `10110001` through the chain and out again. It's cut in two after its tenth step:

    exec 3<>/dev/tcp/127.0.0.1/9000
    echo 'hold 10' >&3
    echo 'job shift_a 0000000000 1011000100' >&3
    echo 'job continue 000000 000000' >&3
    echo 'release' >&3
    head -n 4 <&3

On a fresh server, it prints:

    held state=reset
    done job=1 from=reset path=0100 captured=0000000010 end=shift_a
    done job=2 from=shift_a path=- captured=110001 end=shift_a
    released jobs=2

**Keep all the pieces in one hold.** Then nothing is inserted between them, and they do just what the
uncut job would. Otherwise another client's job may run in between. Your piece still starts where your
last one ended, and `path` has whatever was inserted to get back there. But that job or that path may
have changed the device, even if you see `path=-`. Nobody came between if the job numbers are consecutive.

### Refusals
A request that's refused does nothing. The client gets `error CODE EXPLANATION`, and the connection is
closed. The codes are `bad_request`, `unknown_state`, `bad_bits`, `length_mismatch`, `too_long`,
`busy`, `already_held` (a `hold` from the holder), `not_held` (a `release` from anyone else),
`hold_expired` and `nothing_to_continue`.

### Hanging up
Hanging up calls nothing off. Any whole line that you sent may still be carried out. Those that
are carried out are your earliest, in order, and each job runs whole. So a program that may want to
call a test off should wait for `held` before it sends its jobs. If you only close your sending
side, every line is carried out and answered.

### Time limits and shutdown
A client that is silent for a minute, or reads none of a waiting reply for a minute, is disconnected.
That goes for a holder too. But nobody is disconnected for waiting in the queue, however long the holds
ahead of them last.

After SIGTERM no more jobs are queued and no more holds are granted. The jobs in the queue go on being
run and answered for 1 s, and any that are left then don't run. The connections are closed with no
message, and after 4 s the server stops regardless.

### When the server ends a connection
That happens after a refusal, an expired hold, a minute of silence or SIGTERM. Whatever you send from
then on is discarded: it runs no job, gets no answer and costs you no reply. You still get every reply
whole and in order, then the error if there is one, and then an ordinary close.

You have to read in time, though. Your *system* here is your machine's operating system, which takes
replies in before your program reads them. The server cuts you off at these points, and anything that
you send after that resets the connection.
- **While replies are still on their way,** once you've read none of them for a minute, whatever you
  send. Reading is only noticed in large steps, so even 2 KB a second can count as none.
- **Once your system has them all,** after a minute of silence. **A client that never stops sending
  is cut off four minutes after its system has its last reply.** It can be sooner if a newcomer needs
  the room, and with a limit of under 128 open files these times are 4 s and 16 s.
- **In a shutdown,** as soon as your system has them all, or 3.7 s after SIGTERM. The rest of the 4 s
  is for the server to exit.

**A reply counts as delivered once your system has it,** even if your program hasn't read it. Neither a
shutdown nor a newcomer waits for you to read it, so the server may close its socket first, and a line
that you send then gets a reset. On Linux you can still read your replies and the close, but your next
send fails. Other systems may discard the replies.

## The machine
This table and the device behind it are the lab's own. The device has two 8-bit registers, A and B,
and an 8-bit scan chain. Everything starts at zero, in `reset`. The rows with `x` stand for two
states each, one for `a` and one for `b`.

| State | Mode 0 | Mode 1 | What the device does |
|-|-|-|-|
| `reset` | `idle` | `reset` | Entering clears both registers and the chain |
| `idle` | `idle` | `select_a` | |
| `select_a` | `load_a` | `select_b` | |
| `select_b` | `load_b` | `select_run` | |
| `load_x` | `shift_x` | `exit_x` | Entering copies the register to the chain |
| `shift_x` | `shift_x` | `exit_x` | Staying captures the chain's lowest bit, and shifts the input in at the top |
| `exit_x` | `pause_x` | `store_x` | |
| `pause_x` | `pause_x` | `shift_x` | |
| `store_x` | `idle` | `select_run` | Entering copies the chain to the register |
| `select_run` | `run` | `reset` | |
| `run` | `run` | `idle` | Staying adds A to B, modulo 256 |

## What's proved
The proofs cover the parts below, each by itself. That the running server joins them up correctly,
and that a reply arrives, is [only tested](#whats-only-tested).

These are proved of the machine and one job, for the table in src/machine.stet:
- Five steps with the mode bit set reach `reset` from any state.
- The path in a job's reply leads from the controller's current state to the job's start, and no
  shorter path exists. One is always found. Of equally short paths, it's the one with mode 0 at the
  first difference.
- That path never stays in a state, and never goes through `reset` on its way elsewhere. It can still
  change the device, by going through a load or a store state.
- Running a job clocks that path, then all of the job's steps in order, and nothing else.
- A job's reply has exactly the bits that its steps captured. The inserted path captures none.
- If a job is cut in two, and the second piece runs next and starts at the first one's `end`, nothing
  is inserted between them. They capture the same bits as the uncut job, and leave the controller and
  the device as it would.

These are proved of a line, once it has been read:
- An accepted job has the start that its line names, and each mode bit is paired with the input bit
  at the same position.
- Every well-formed job of up to 1,000,000 steps is accepted, except a `continue` with no earlier
  job. A job with more steps never is.
- A line is taken as `hold` or `release` just when it's a well-formed one, with the seconds it names.
- A `done`, `held` or `released` reply is exactly one line, with each field in its place.

These are proved of the rules for whose turn it is, in src/turns.stet:
- Jobs and holds join the back of the queue, and the turn always goes to the oldest. These rules drop
  nothing from it, except a hold that its client gave up.
- Nobody gets a turn during a hold, and nobody is passed over otherwise.
- Only the holder's jobs skip the queue. They do so just while its hold is on, and only if they were
  queued within the time that it asked for.
- A hold only ends when its holder gives it up, when its time is up, or at a shutdown. `released` has
  the count of its jobs, and no hold is granted in a shutdown.

These are proved of a connection:
- Only a line that a client sent can queue a job. It's queued once, unchanged, and never after the
  connection has seen that the server is shutting down.
- A line is only queued if the queue has answered every earlier line of that connection. So nothing is
  queued after a refused line, or after one that wasn't carried out.
- A `continue` starts at the `end` of that connection's last job. If there was none, it's never queued.
- Each line's reply or refusal is passed to the socket before the next line is read. A holder may be
  given `hold_expired` instead, but never in place of a `done` that came back from the queue.
- A reply is never held back while that client's next request waits for its turn.
- While a connection is marked as holding, its jobs never go to the back of the queue, and another
  `hold` gets `already_held`. Otherwise a `release` gets `not_held`. Neither code waits for a turn,
  or is given in any other case.
- Only whole lines are read, and no input is discarded until the last has been. Only those replies
  are written, apart from a last `busy`, or `too_long` for a line that's too long to read.

## What's only tested
The rest is checked by tests, on a simulated network and against the built server.
- A single clock does what the table above says. The table and the device are compared with a separate
  plain model.
- A client's bytes are split into the right lines, and the largest job fits in one. A malformed line,
  or a `continue` with no earlier job, gets the right code. A refused line closes the connection.
- Each job runs exactly once, all run one at a time on one controller, and each reply reaches the
  client that sent the job. Simulated clients race, split their lines, hang up and stop reading, and a
  hundred real ones run against the built server.
- A client that hangs up at any point has only its earliest jobs run.
- Jobs that wait together run in the order they were queued, and clients take turns when one has sent
  far ahead. Nobody is disconnected for waiting.
- The running server keeps to the rules for holds. A connection stays marked as holding from one line
  to the next, and `held` has the controller's state. Generated mixes of jobs and holds are compared
  with the plain model, and twenty real clients race through 600 tests.
- Pieces that are sent to the running server in a hold do what the uncut job does, while another client
  waits. Generated cuts are compared with the plain model.
- A hold expires on time and its holder is told, even if it's still sending or has stopped reading. A
  hold also ends with its connection, even in a crash, and at SIGTERM.
- What a client sends after the server has ended its connection costs it no reply, and it's cut off at
  the times above. Generated clients pause, read slowly and send late, and real ones do so in a crowd.
  A client that has read everything delays no shutdown and keeps no newcomer out.
- A shutdown runs the waiting jobs for a second, starts none after that, and answers those that ran,
  unless a reply can't be delivered in time. That's simulated under generated loads, and thirty real
  clients send back to back.
- A client is told `busy` when there's no room for it, and is disconnected after a minute of silence or
  of leaving a reply unread.
- A server with 128 MB takes only as many clients as can all run the largest jobs at once.

To check all of this, run `stet prove --thorough` and `stet test --thorough --scripts`.
