// What a baker would say of a pastry, on cutting it open.
import ./block { column_count, most_layers }
import ./folds { tally }
import ./pastry { Pastry }
import ./specks
import ./steam { Puff }

pub table Verdict   | title: Str          | reason: Str {
  honeycomb         | "Open honeycomb"    | "The sheets held, and each one lifted the dough above it."
  coarse            | "Coarse flakes"     | "The sheets held, but they're thick. Another fold would lift it more."
  heavy             | "Heavy"             | "So few sheets can't lift so much dough. Fold it more often."
  cracked_in_places | "Cracked in places" | "Cold butter broke here and there, and let some of the steam out."
  smeared_in_places | "Smeared in places" | "Warm butter wore through here and there, and let some of the steam out."
  shattered         | "Shattered"         | "Cold butter snapped into plates, and the steam escaped between them."
  bready            | "Bready"            | "Warm butter smeared into the dough, where it gives no lift."
  overfolded        | "Overfolded"        | "The sheets were folded thinner than a speck, and fell apart."
}

// Claims list these verdicts for themselves, so that a slip in either function is caught.
pub fn Verdict.says_sheets_held(self) -> Bool { self is :honeycomb | :coarse | :heavy }

pub fn Verdict.blames_warmth(self) -> Bool { self is :smeared_in_places | :bready }

pub fn judge(pastry: Pastry) -> Verdict {
  spec columns = pastry.block.columns
  spec hoped = pastry.hoped_layers()
  spec lift = steam.whole_lift(steam.puffs_in(columns))
  spec has_risen = hoped <= 54 and lift * 3 >= sound_lift(hoped) * 2

  claim (result == :overfolded) == (hoped > 54)
  claim (result is :shattered | :bready) == (hoped <= 54 and not has_risen)

  // The sheets are said to have held exactly when they did, and the loaf rose.
  spec is_praised = result is :honeycomb | :coarse | :heavy
  claim is_praised == (has_risen and sheets_held(pastry))
  claim if is_praised {
    (result == :honeycomb) == (hoped >= 16) and (result == :heavy) == (hoped < 6)
  }

  // Otherwise the blame goes to whichever lost more layers, the cold or the warmth.
  spec lost = hoped * 144 - columns.sum(column => specks.crossings(column, column.size))
  claim if result is :cracked_in_places | :shattered {
    pastry.lost_to_cold * 2 > lost or tally(columns, :mixed) == 0
  }

  spec blames_warmth = result is :smeared_in_places | :bready
  claim if blames_warmth { pastry.lost_to_cold * 2 <= lost }

  // The warmth is never blamed unless some butter has mixed in.
  claim if blames_warmth { tally(columns, :mixed) > 0 }

  // A loaf that didn't rise at all is never told that it did.
  claim if lift == 0 { result is :shattered | :bready | :overfolded }

  layers = pastry.hoped_layers()
  if layers > most_layers { return :overfolded }

  puffs = steam.puffs_in(pastry.block.columns)
  missing = layers * column_count - puffs.sum(column => column.size)
  was_cold = pastry.lost_to_cold * 2 > missing or pastry.block.count(:mixed) == 0
  if steam.whole_lift(puffs) * 3 < sound_lift(layers) * 2 {
    return if was_cold { :shattered } else { :bready }
  }

  if not are_unbroken(puffs, layers) {
    return if was_cold { :cracked_in_places } else { :smeared_in_places }
  }

  if layers >= 16 { :honeycomb } else if layers >= 6 { :coarse } else { :heavy }
}

// Wherever a visitor points, they count all the layers that they folded. Each of those gives lift,
// except at the pastry's two open ends.
spec fn sheets_held(pastry: Pastry) -> Bool {
  columns = pastry.block.columns
  (every column in columns {
    specks.crossings(column, column.size) == pastry.hoped_layers()
  })
    and every at in 1..column_count - 1 {
      every puff in steam.puffs_in(columns)[at] { puff.lift() > 0 }
    }
}

fn are_unbroken(columns: [List<Puff>], layers: Int) -> Bool {
  columns.all(puffs => puffs.size == layers)
    and columns[1..column_count - 1].all(puffs => puffs.all(puff => puff.lift() > 0))
}

// How much of the lift that its folds can give a pastry has kept. An overfolded one has no such
// share, since its folds can't be unspoiled.
pub fn percent_kept(pastry: Pastry) -> Int? {
  claim agrees(result, judge(pastry))

  layers = pastry.hoped_layers()
  if layers > most_layers { return none }
  percent_of(steam.whole_lift(steam.puffs_in(pastry.block.columns)), sound_lift(layers))
}

pub spec fn agrees(kept: Int?, verdict: Verdict) -> Bool {
  percent = kept else return verdict == :overfolded
  match verdict {
    :overfolded => false
    :shattered | :bready => 0 <= percent <= 66
    else => 67 <= percent <= 100
  }
}

// The nearest whole percent, up to 100, except that less than two thirds is never rounded up to 67.
fn percent_of(lift: Size, sound: Int) -> Int {
  require sound > 0
  claim if lift <= sound { (result * sound - lift * 100).abs() < sound }
  claim (result == 100) == (lift * 1000 >= sound * 995)

  nearest = (lift * 200 + sound) / (sound * 2)
  min(nearest, if lift * 3 < sound * 2 { 66 } else { 100 })
}

// The whole lift of this many even, unbroken sheets. Real ones come within half a percent of it.
fn sound_lift(layers: Int) -> Int { steam.even_lift(layers, block.butter_rows, column_count) }
