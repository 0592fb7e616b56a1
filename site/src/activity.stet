// What's happening to the pastry just now.
import ./baking { Baking }
import ./folding { Folding }
import ./sweep { Sweep }

// While the pastry is `resting` on the counter, the pin follows the pointer.
pub type Activity =
  | resting
  | rolling(Sweep)
  | folding(Folding)
  | chilling
  | baking(Baking)
  | served(Baking)

pub fn Activity.is_under_pin(self) -> Bool { self is :resting | :rolling(_) }

// The bake, whether it's still in the oven or has been served.
pub fn Activity.bake(self) -> read Baking? {
  claim if self is :baking(bake) | :served(bake) {
    result is some(found) and identical(found, bake)
  } else {
    result is none
  }

  match self {
    :baking(bake) | :served(bake) => bake
    :resting | :rolling(_) | :folding(_) | :chilling => none
  }
}

// How many rooms to the right of the counter it happens. The fridge is to the left.
pub fn Activity.room(self) -> F32 {
  match self {
    :chilling => -1
    :baking(_) => 1
    :resting | :rolling(_) | :folding(_) | :served(_) => 0
  }
}
