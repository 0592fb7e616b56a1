// Which line of the card did a loaf the most harm. The loss often shows some turns later.
import ./line { Line }
import ./verdict { Verdict }

// The position of the line that a loaf's verdict names, where the loaf `kept` this share.
pub fn most_harmful(lines: [Line], verdict: Verdict, kept: Int?) -> Int? {
  if verdict == :overfolded { return lines.find_where(line => line.harm() == :overfolded) }
  if verdict is :honeycomb | :coarse | :heavy and kept == 100 { return none }

  var worst: Int? = none, most = 0
  for at, line in lines {
    if line.harm() == :unharmed { continue }
    charged = charge(lines, at)
    if worst is none or charged > most { (worst, most) = (at, charged) }
  }

  worst
}

// A harmed line bears its own fall, and those of the unharmed lines up to the next harmed one.
fn charge(lines: [Line], harmed: Int) -> Int {
  var total = fall(lines, harmed)
  for later in harmed + 1..lines.size {
    if lines[later].harm() != :unharmed { break }
    total += fall(lines, later)
  }

  total
}

// How far a line's share is below the one before. Only an overfolded loaf has lines with no share.
fn fall(lines: [Line], at: Int) -> Int {
  before = if at == 0 { some(100) } else { lines[at - 1].share }
  if (before, lines[at].share) is (some(higher), some(lower)) { max(higher - lower, 0) } else { 0 }
}
