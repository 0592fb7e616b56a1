// What the card says of one turn.
import ./block { most_layers }
import ./butter
import ./folds { Fold }

pub table Harm | words: Str {
  unharmed     | "unharmed"
  cracked      | "cracked"
  smeared      | "smeared"
  both         | "cracked and smeared"
  overfolded   | "overfolded"
}

// The last rolling has no `fold`. `layers` is what the folds so far multiply to, and `coldest` and
// `warmest` only count the moments when the butter was worked. `share` is a percentage of the lift.
pub data Line {
  fold: Fold? = none,
  layers: Int,
  coldest: F32,
  warmest: F32,
  is_cracked: Bool = false,
  is_smeared: Bool = false,
  share: Int? = none,
}

pub fn Line.harm(self) -> Harm {
  claim (result == :overfolded) == (@layers > 54)
  claim (result == :unharmed) == (@layers <= 54 and not @is_cracked and not @is_smeared)

  harm_of(@layers > most_layers, @is_cracked, @is_smeared)
}

table harm_of(is_overfolded: Bool, is_cracked: Bool, is_smeared: Bool) -> Harm {
  true  | _     | _     => :overfolded
  false | true  | true  => :both
  false | true  | false => :cracked
  false | false | true  => :smeared
  false | false | false => :unharmed
}

pub fn Line.range_in_words(self) -> Text {
  "{butter.figure(@coldest)} to {butter.figure(@warmest)} °C"
}

// A pastry's count of layers stops at the largest Int, which takes 32 folds or more.
pub fn Line.layers_in_words(self) -> Text {
  if @layers == Int.max_value() {
    "over 9 quintillion layers"
  } else {
    "{@layers.with_commas()} layers"
  }
}
