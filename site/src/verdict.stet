// What a baker would say of a pastry, on cutting it open.
import ./block { butter_specks, most_layers }
import ./pastry { Pastry }
import ./steam

pub table Verdict | title: Str       | reason: Str {
  honeycomb       | "Open honeycomb" | "The sheets held, and each one lifted the dough above it."
  coarse          | "Coarse flakes"  | "The sheets held, but they're thick. Another fold would lift it more."
  heavy           | "Heavy"          | "So few sheets can't lift so much dough. Fold it more often."
  shattered       | "Shattered"      | "Cold butter snapped into plates, and the steam escaped between them."
  smeared         | "Bready"         | "Warm butter smeared into the dough, where it gives no lift."
  overfolded      | "Overfolded"     | "The sheets were folded thinner than a speck, and fell apart."
}

pub fn judge(pastry: Pastry) -> Verdict {
  layers = pastry.hoped_layers()
  if layers > most_layers { return :overfolded }
  if sealed_specks(pastry) * 3 < butter_specks * 2 {
    return if pastry.snapped_specks > pastry.block.count(:mixed) { :shattered } else { :smeared }
  }

  if layers >= 16 { :honeycomb } else if layers >= 6 { :coarse } else { :heavy }
}

// How much of the butter is in bands that hold all their steam.
fn sealed_specks(pastry: Pastry) -> Int {
  steam.puffs_in(pastry.block.columns).sum(puffs => {
    puffs.filter(puff => puff.seal == steam.full_seal).sum(puff => puff.band.thickness())
  })
}
