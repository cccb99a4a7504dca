# Notes

## Open questions
- **What is the lab's state table?** SPEC.md says that the machine has sixteen states and that five
  set mode bits reset it, but doesn't give its transitions. The table in src/machine.stet is a
  stand-in with those properties, and the lab's own should replace it.
- **What is on the other end of the scan chain?** SPEC.md doesn't say which clocks capture a bit, or
  what the bit is. The simulated device is a stand-in too.

## Rules that must always hold
1. My job starts in the state that I declared, whatever the job before it left behind.
2. The path that was inserted before my job is the one that I'm told, and no shorter one exists.
3. Five steps with the mode bit set reach the reset state from any state.
4. My job runs whole or not at all, with nobody else's steps between its first and its last.
5. Jobs run in the order in which they were queued.
6. I get every bit that my job captured, and no bit that another job captured.
