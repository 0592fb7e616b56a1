// How butter behaves at each temperature, in degrees Celsius.
import shading { saturate }

pub const coldest_pliable: F32 = 10
pub const warmest_pliable: F32 = 18

// This leaves room for a whole turn's warming.
pub const ideal: F32 = 12

pub type Temper = brittle | pliable | soft

pub fn temper(celsius: F32) -> Temper {
  if celsius < coldest_pliable { return :brittle }
  if celsius > warmest_pliable { :soft } else { :pliable }
}

// What the thermometer says.
pub fn reading(celsius: F32) -> Text { "{figure(celsius)} °C, {temper(celsius).name}" }

// A temperature as it's printed, which is never rounded into the pliable range.
pub fn figure(celsius: F32) -> Text {
  shown = match temper(celsius) {
    :brittle => min(celsius, coldest_pliable - 0.1)
    :pliable => celsius
    :soft => max(celsius, warmest_pliable + 0.1)
  }

  shown.to_fixed(1)
}

// These two are 0 for pliable butter, and grow to 1 as it gets colder or warmer than that.
pub fn brittleness(celsius: F32) -> F32 { saturate((coldest_pliable - celsius) / 4) }

pub fn softness(celsius: F32) -> F32 { saturate((celsius - warmest_pliable) / 7) }
