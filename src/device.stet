// The simulated device under test: two registers, and a scan chain to read and write them through.
import ./machine { State }

pub data Device { a: u8 = 0, b: u8 = 0, chain: u8 = 0 }

// Whether a clock from `from` to `to` shifts the chain, and so captures a bit. It has to stay in a
// shift state, so a path that's only passing through never does.
pub fn is_shift(from: State, to: State) -> Bool { from == to and to is :shift_a | :shift_b }

// The bit that the next shift will capture.
pub fn Device.output(self) -> Bool { (@chain & 1) == 1 }

// Returns the device after a clock that takes the controller from `from` to `to`.
pub fn Device.after_clock(self, from: State, to: State, input: Bool) -> Device {
  if is_shift(from, to) {
    entering: u8 = if input { 0x80 } else { 0 }
    return Device { ..self, chain: (@chain >> 1) | entering }
  }

  match to {
    :reset => Device {}
    :load_a => Device { ..self, chain: @a }
    :load_b => Device { ..self, chain: @b }
    :store_a => Device { ..self, a: @chain }
    :store_b => Device { ..self, b: @chain }
    :run if from == :run => Device { ..self, b: @b +% @a }  // The device is an 8-bit accumulator.
    else => self
  }
}
