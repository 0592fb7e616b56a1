// Which line of the card did a loaf the most harm. The loss often shows some turns later.
import ./line { Line }
import ./verdict { Verdict }

// The position of the line that a loaf's verdict names, where the loaf `kept` this share.
pub fn most_harmful(lines: [Line], verdict: Verdict, kept: Int?) -> Int? {
  // An unharmed turn is never blamed.
  claim if result is some(at) { 0 <= at < lines.size and lines[at].harm() != :unharmed }

  // A baker who's told that the warmth did it is never sent back to a turn that was only cold.
  spec blames_warmth = verdict is :smeared_in_places | :bready
  claim if blames_warmth and result is some(at) { lines[at].is_smeared or lines[at].layers > 54 }

  claim if verdict == :overfolded { result == lines.find_where(line => line.layers > 54) }

  // Any other loaf names a line unless it's flawless, or has no harmed line to name.
  spec is_flawless = verdict is :honeycomb | :coarse | :heavy and kept == 100
  claim if verdict != :overfolded {
    (result is none) == (is_flawless or lines.all(line => not counts_as_harmed(line, verdict)))
  }

  claim if verdict != :overfolded and result is some(named) {
    is_charged_most(lines, verdict, named, lines.size)
  }

  if verdict == :overfolded { return lines.find_where(line => line.harm() == :overfolded) }
  if verdict.says_sheets_held() and kept == 100 { return none }

  var worst: Int? = none, most = 0
  for at, line in lines {
    invariant (worst is none) == lines[..at].all(earlier => not counts_as_harmed(earlier, verdict))
    invariant if worst is some(named) {
      0 <= named < at
        and counts_as_harmed(lines[named], verdict)
        and most == owed(lines, verdict, named, lines.size)
        and is_charged_most(lines, verdict, named, at)
    }

    if not counts_as_harmed(line, verdict) { continue }
    charged = charge(lines, verdict, at)
    if worst is none or charged > most { (worst, most) = (at, charged) }
  }

  worst
}

// Where the verdict blames the warmth, a line that's only cracked counts as unharmed.
fn counts_as_harmed(line: Line, verdict: Verdict) -> Bool {
  spec blames_warmth = verdict is :smeared_in_places | :bready
  claim result == (line.layers > 54 or line.is_smeared or (line.is_cracked and not blames_warmth))

  match line.harm() {
    :unharmed => false
    :cracked => not verdict.blames_warmth()
    :smeared | :both | :overfolded => true
  }
}

// Of the first `count` lines, no harmed one owes more than this one, and no earlier one as much.
spec fn is_charged_most(lines: [Line], verdict: Verdict, named: Int, count: Int) -> Bool {
  require 0 <= named, count <= lines.size

  every other in 0..count {
    if counts_as_harmed(lines[other], verdict) {
      owed(lines, verdict, other, lines.size) + Int(other < named)
        <= owed(lines, verdict, named, lines.size)
    }
  }
}

// The falls of the first `count` lines that are charged to this one, as the latest harmed so far.
spec fn owed(lines: [Line], verdict: Verdict, harmed: Int, count: Int) -> Int {
  require 0 <= harmed, count <= lines.size

  if count <= harmed { return 0 }
  at = count - 1
  is_latest = every between in harmed + 1..=at { not counts_as_harmed(lines[between], verdict) }
  before = if at == 0 { some(100) } else { lines[at - 1].share }
  drop = if before is some(higher) and lines[at].share is some(lower) and lower < higher {
    higher - lower
  } else {
    0
  }

  owed(lines, verdict, harmed, at) + (if is_latest { drop } else { 0 })
}

// A harmed line bears its own fall, and each later one until another line counts as harmed.
fn charge(lines: [Line], verdict: Verdict, harmed: Int) -> Int {
  require 0 <= harmed < lines.size
  claim result == owed(lines, verdict, harmed, lines.size)

  var total = fall(lines, harmed)
  for later in harmed + 1..lines.size {
    // No line since this one counts as harmed, so each fall has been this one's to bear.
    invariant total == owed(lines, verdict, harmed, later)
    invariant every between in harmed + 1..later { not counts_as_harmed(lines[between], verdict) }

    if counts_as_harmed(lines[later], verdict) { break }
    total += fall(lines, later)
  }

  total
}

// How far a line's share is below the one before. Only an overfolded loaf has lines with no share.
fn fall(lines: [Line], at: Int) -> Int {
  before = if at == 0 { some(100) } else { lines[at - 1].share }
  if (before, lines[at].share) is (some(higher), some(lower)) { max(higher - lower, 0) } else { 0 }
}
