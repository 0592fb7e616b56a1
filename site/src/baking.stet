// A pastry's time in the oven, from raw to browned.
import shading { smoothstep }
import ./loaf { Loaf }
import ./outline { Rib }
import ./pastry { Pastry }
import ./verdict { Verdict }

const baking_seconds: F32 = 8

pub type Baking {
  pub readonly loaf: Loaf,
  pub readonly verdict: Verdict,
  pub readonly percent_kept: Int?,
  raw: List<Rib>,
  age: F32 = 0,
}
  claim verdict.agrees(@percent_kept, @verdict)

pub fn Baking.new(pastry: Pastry) -> Baking {
  Baking {
    loaf: Loaf.of(pastry),
    verdict: verdict.judge(pastry),
    percent_kept: verdict.percent_kept(pastry),
    raw: outline.of_slab(pastry.slab),
  }
}

pub fn Baking.step(edit self, seconds: F32) { @age += seconds }

pub fn Baking.is_done(self) -> Bool { @age >= baking_seconds }

// How a bake came out, which is all that's remembered of a block's last try.
pub data Outcome { verdict: Verdict, percent_kept: Int? }

pub fn Baking.outcome(self) -> Outcome {
  Outcome { verdict: @verdict, percent_kept: @percent_kept }
}

// Each of these goes from 0 to 1, and they overlap.
pub data Doneness { melted: F32 = 1, risen: F32 = 1, browned: F32 = 1 }

pub fn Baking.doneness(self) -> Doneness {
  Doneness {
    melted: smoothstep(1.2, 4, @age),
    risen: smoothstep(0.8, 6, @age),
    browned: smoothstep(3, 7.5, @age),
  }
}

pub fn Baking.ribs(self) -> List<Rib> {
  risen = @doneness().risen
  List.filled_by(@raw.size, edge => @raw[edge].mix(@loaf.ribs[edge], risen))
}
