// The mouse or the finger, and the hold that it has on the pin.
import shading { Vec2 }
import ./pin { Hand }

// Whether the pointer is down. A `light` grip began below the counter's top, where the chart is,
// and only points. A `spent` one began before going back, and does nothing.
pub type Grip = open | light | firm | spent

// `at` is the place in the kitchen that the pin should follow it to, if there is one.
pub type Pointer { pub readonly grip: Grip = :open, at: Vec2? = none }

pub fn Pointer.new() -> Pointer { Pointer {} }

pub fn Pointer.move_to(edit self, at: Vec2, is_down: Bool, is_below_counter: Bool) {
  @at = at
  if not is_down {
    @grip = :open
  } else if @grip == :open {
    @grip = if is_below_counter { :light } else { :firm }
  }
}

// The pin stops following the pointer until that next moves.
pub fn Pointer.leave_pin(edit self) { @at = none }

// A press that's under way does nothing more, until it's let go.
pub fn Pointer.spend_grip(edit self) {
  if @grip == :firm { @grip = :spent }
}

pub fn Pointer.hand(self) -> Hand? {
  // A spent grip has no hold on the pin, and only a firm one bears down on it.
  claim if @grip == :spent { result is none }
  claim if result is some(hand) and hand.is_pressing { @grip == :firm }

  if @grip == :spent { return none }
  Hand { at: try @at, is_pressing: @grip == :firm }
}
