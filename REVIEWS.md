# Reviews

## 2027-01-07, of 47ef915
One bug was found.

### Bug: a holder that sends a line after its hold has expired can lose the bits of jobs that ran
With the built server on port 9000, in bash:

    exec 3<>/dev/tcp/127.0.0.1/9000
    bits=$(printf '%0200000d' 0)
    echo 'hold 1' >&3
    echo "job shift_a $bits $bits" >&3
    sleep 4
    echo 'release' >&3
    cat <&3 | awk '{ print length($0), substr($0, 1, 45) }'

**The right answer** is `held`, the whole `done` line with its 200,000 bits, and `hold_expired`. The
job ran, and SPEC.md says that every captured bit goes back to its client. Rule 6 in NOTES.md only
excuses a reply that's unread for a minute, or cut off by a shutdown, and this one waited 4 s.
README.md says that the holder gets the replies to its jobs that ran, and then `hold_expired`.

**The program** delivered `held` and about 128,000 bytes of the `done` line, and then reset the
connection. The other bits and `hold_expired` never came. Without the `release`, everything arrives,
even 30 s later.
- It happened on every try with one job of 130,000 to 300,000 steps. It didn't with 100,000, or with
  400,000 and up, or with a 2 s pause. Those sizes may depend on the machine's socket buffers.
- Small pieces are lost too. With 20 pieces of 10,000 steps in place of the one job, all 20 ran, and
  the client got 12 whole replies. So it can't tell how far its scan went.
- A refusal does the same, with no hold. Send a `shift_a` job of 300,000 steps and `job idel - -`,
  wait 4 s, send `job idle - -`, and read. The `done` line is cut short, and the error never comes.

### For the owner to decide
NOTES.md or README.md names each of these, so they aren't counted as bugs. Each was seen to happen.
1. **Should an inserted path be able to overwrite a register, even in a hold?** Send `hold 10`, store
   5 with `job shift_a 0000000011 1010000000`, and read it with `job shift_a 00000000 00000000`. Then
   `job run 000 000` gets `path=1110`, which passes `store_a`, and A reads back as 0. No step of the
   client's own stored that.
2. **Should a `continue` be refused if another client's job has run since?** Ann sends
   `job shift_a 0000 1111`, Bob `job shift_a 00000000 00000000`, and Ann
   `job continue 00000000 00000000`. Bob captures Ann's `00001111`. Ann gets `00000000` with
   `path=-`, and only the job number warns her. If Bob sends `job idle - -` instead, she gets
   `path=100`, where the ticket says `path=-`. That second case is the open question in NOTES.md.
3. **Should clients that hang up while they wait keep their places, and have their jobs run?** With
   128 MB there are six places. During a `hold 600`, five clients sent `job reset - -` and hung up,
   as one that times out and retries would. A newcomer then got `busy`, and all five resets ran after
   the release.
4. **Is it enough to tell clients to read as they go?** One that sent its largest jobs before reading
   stalled in none of five tries with two jobs, in one with three, and in all five with four.

### What else was tried, and was right
All of it was against the built server.
- All 256 pairs of states, and about 7,200 jobs from 60 racing clients with holds, `continue` and
  split lines. Each reply matched a separate model written from README.md, and no hold was broken into.
- Odd spaces and bytes, malformed requests, HTTP, the edges of SECONDS, the limits on steps and on a
  line's length, and the largest job sent eight bytes at a time.
- Waiting 70 s for a turn, with whole lines or half a line sent ahead. A holder that's silent, or
  takes 80 s to send or read the largest job. A reply left unread for 55 s, and a closed sending side.
- Hanging up or resetting while in the queue, a full server, six clients sending the largest jobs in
  128 MB, and SIGTERM with a reply unread. A client that sent a line 2.5 s after SIGTERM lost the
  rest of its reply as above, which is left as the library's way of stopping.

### What's called proved
In a scratch copy, `stet prove` still passed with three slips put in together: the queue runs every
job twice, `held` always says `reset`, and a connection gives up its hold after its first job. The
committed program does none of these. But README.md could be read as saying that the first and the
last were ruled out by proof, so it now says that all three are only tested.

## 2027-01-07, of 1fb5bfe
This one looked where the review above didn't, and found one small bug. The code hasn't changed, so
the bug above is still open, and it's the worse of the two.

### Bug: a job that wasn't queued yet still runs after its client has hung up
With a fresh built server on port 9000, in bash. Ann holds the controller and stores 5 in A. Bob
sends a whole test, and hangs up while his `hold` waits, 2 s before Ann releases.

    exec 3<>/dev/tcp/127.0.0.1/9000
    echo 'hold 10' >&3
    echo 'job shift_a 0000000011 1010000000' >&3
    head -n 2 <&3
    printf 'hold 5\njob reset - -\njob run - -\nrelease\n' >/dev/tcp/127.0.0.1/9000
    sleep 2
    echo 'release' >&3
    sleep 1
    echo 'job shift_a 00000000 00000000' >&3
    head -n 2 <&3

**The right answer** ends with `done job=2 from=store_a path=0100 captured=10100000 end=shift_a`.
README.md says that the server "drops the jobs that it hasn't queued yet if the client hangs up".
Only Bob's `hold` was queued, since by NOTES.md his next line isn't read until `held` has been sent.

**The program** ran Bob's `job reset - -`, which wiped the device, and dropped the rest of his test.
Ann got `done job=3 from=reset path=0100 captured=00000000 end=shift_a`, in five tries out of five.
- With `job idle - -` in place of Bob's `hold 5`, both that job and the unqueued reset ran.
- Just one unqueued job ran each time. None did if Bob reset his connection instead of closing it.
- This isn't question 3 above, which is about jobs that were already queued. It's small because Ann
  reads outside a hold, but Bob can't rely on hanging up to call off a test that hasn't begun.

### For the owner to decide
NOTES.md names both, so they aren't counted as bugs. Each was seen to happen.
1. **Should a holder be allowed to pause for over a minute in a longer hold?** Ann sends `hold 600`,
   stores 5 in A, and waits 70 s, as a test might for a part to settle. Bob's `job reset - -` ran after
   60 s, and Ann's connection was closed with no message, with nine minutes of her hold left.
2. **Should a slow but steady reader lose its bits?** One that read the largest job's reply at 1 KB a
   second got 128,000 of its 1,000,054 bytes, and then a reset. At 5 KB a second it got them all.

### What else was tried, and was right
All of it was against the built server.
- Long runs on one connection in 128 MB: 4,000 of the largest jobs, six million small ones, and two
  million holds. Every line was answered, and neither memory nor the time per job grew much.
- Crowds: 1,000 clients with the largest job at once, 1,000 that each hold three times, and 5,000
  connecting together. Job numbers had no gap or repeat, and those with no place were told `busy`.
- Full servers of 32 to 256 MB with every client sending the largest jobs ahead, in holds and out.
  The largest job in 16 MB. Newcomers to a full server didn't displace a holder, a waiting client or
  a slow sender that was partway through a line, or cost a refused client its unread reply.
- 20,000 request lines, many with stray bytes, signs, or Unicode spaces and digits. Each was accepted
  or refused with the same code as by a separate parser.
- A second hold on one connection that waits 70 s for its turn. Holds of 59, 60 and 61 s with half a
  line sent. A last line with no ending, or one that's too long, behind an unread reply. A holder
  that's refused with a reply unread hands over at once.
- SIGTERM and SIGINT with 400 of the largest jobs behind a hold: the replies were whole, with no gap
  in their numbers. SIGQUIT, suspending the server past a hold's end, a restart on the same port
  after a kill, a second server on that port, and IPv6. SIGHUP ends the server at once.
