// The ways in which a sheet is spoiled. A `strain` is how far a column has just been stretched,
// scaled by how unfit its butter was for that.
import random { Rng }
import ./block { Block, Place, column_count, row_count }
import ./butter
import ./folds { Fold, Side, tally }
import ./landing
import ./specks { Band, all_crossings, reach }

// A crack widens far more readily than a new one starts.
const crack_rate: F32 = 0.4
const widening_rate: F32 = 1.6

// Butter that draws back from a crack spreads over this many columns to each side.
const plate_reach = 10

// A plate that's shorter than this drifts along with the dough, and doesn't break again.
const shortest_plate = 5

// A crack at a crease is one column wider for each of these that the butter is too cold.
const degrees_per_column: F32 = 2

// Cold butter won't stretch. It parts at this column, and dough fills the gap. This returns how
// many fewer bands that leaves, counting plates that grow together.
pub fn crack(edit block: Block, column: Int, strain: F32, edit rng: Rng) -> Int {
  claim tally(block.columns, :mixed) == tally(old block.columns, :mixed)

  var lost = 0
  for band in block.bands(column) {
    luck = F32(rng.float())
    if luck >= strain * widening_rate { continue }

    (left, right) = (sheet_beside(block, column, band, -1), sheet_beside(block, column, band, 1))
    is_at_edge = left.is_empty() or right.is_empty()
    breaks = if is_at_edge {
      left.size + right.size >= shortest_plate
    } else {
      luck < strain * crack_rate and min(left.size, right.size) >= shortest_plate
    }

    if not breaks { continue }
    before = bands_around(block, column)
    draw_back(edit block, column, band, left + right, edit rng)
    lost += before - bands_around(block, column)
  }

  lost
}

// The bands in all the columns that a crack here can change.
fn bands_around(block: Block, column: Int) -> Int {
  var bands = 0
  for near in max(column - plate_reach, 0)..min(column + plate_reach + 1, column_count) {
    bands += block.layers(near)
  }

  bands
}

// Nor will it bend. This breaks sheets at the creases of a block that has just been folded, and
// returns how many fewer bands that leaves.
pub fn crack_creases(edit block: Block, fold: Fold, celsius: F32, edit rng: Rng) -> Int {
  claim tally(block.columns, :mixed) == tally(old block.columns, :mixed)
  claim result == all_crossings(old block.columns) - all_crossings(block.columns)
  claim every at in (if fold == :half { 0 } else { 24 })..120 {
    block.columns[at] == (old block.columns)[at]
  }

  before = block.layer_counts().sum()
  too_cold_by = butter.coldest_pliable - celsius
  width = (too_cold_by / degrees_per_column).ceil().to_int_clamped(1, plate_reach)
  rows = row_count / fold.panels
  for crease, end in landing.of(fold).creased_ends {
    for band in block.bands(tip_of(end)) {
      is_bent = band.to > (crease + 1) * rows and band.from < (crease + 2) * rows
      if is_bent and rng.float() < F64(butter.brittleness(celsius)) {
        snap(edit block, end, band, width, edit rng)
      }
    }
  }

  before - block.layer_counts().sum()
}

table tip_of(end: Side) -> Int {
  :left  => 0
  :right => column_count - 1
}

// Follows a sheet in from its band at one end of the block, and opens a gap about halfway along.
fn snap(edit block: Block, end: Side, band: Band, width: Int, edit rng: Rng) {
  claim tally(block.columns, :mixed) == tally(old block.columns, :mixed)
  claim every at in 0..column_count {
    if (at - tip_of(end)).abs() >= 24 { block.columns[at] == (old block.columns)[at] }
  }

  inward = if end == :left { 1 } else { -1 }
  near = sheet_beside(block, tip_of(end), band, inward)
  if near.size < shortest_plate { return }
  last = near[near.size - 1]
  sheet = near + sheet_beside(block, last.column, last.band, inward)

  gap = min(width, sheet.size / 2)
  from = (sheet.size - gap) / 2 + rng.below(3)
  plates = sheet[..from] + sheet[from + gap..]

  // Each column of the gap has its own part of the plates, or its butter would pile up in one lump.
  part = plates.size / gap
  for at, piece in sheet[from..from + gap] {
    draw_back(edit block, piece.column, piece.band, plates[at * part..(at + 1) * part], edit rng)
  }
}

// One column's part of a sheet.
data Piece { column: Int, band: Band }

// Where the sheet forks, this follows its longest branch.
fn sheet_beside(block: Block, from: Int, band: Band, step: Int) -> List<Piece> {
  require step == 1 or step == -1
  claim every piece in result { (piece.column - from).abs() <= plate_reach }

  columns = List
    .filled_by(plate_reach, at => from + step * (at + 1))
    .filter(column => 0 <= column < column_count)
  ahead = columns.map(column => block.bands(column))
  var pieces = List<Piece>(), edge = band
  for at, column in columns {
    branches = ahead[at].filter(other => other.touches(edge))
    edge = branches.max_by(branch => reach(ahead, at, branch, 1, ahead.size - at - 1)) else break
    pieces.push(Piece { column, band: edge })
  }

  pieces
}

// Each speck of the band trades places with one that lies against the plates, which so stay thick.
fn draw_back(edit block: Block, column: Int, band: Band, take plates: List<Piece>, edit rng: Rng) {
  claim tally(block.columns, :mixed) == tally(old block.columns, :mixed)
  claim every at in 0..column_count {
    if at != column and (old plates).all(plate => plate.column != at) {
      block.columns[at] == (old block.columns)[at]
    }
  }

  plates.sort_by(piece => piece.band.thickness())
  for row in band.from..band.to {
    piece = plates[(row - band.from) % plates.size]
    step = if rng.below(2) == 0 { 1 } else { -1 }

    // Skipping a speck would split the band, so if there's no room at all, the rest of it stays.
    beside = face_of(block, piece, step) else face_of(block, piece, -step) else return
    block.trade(Place { column, row }, beside)
  }
}

// The place just above a plate or just below it, unless the plate reaches the pastry's skin there.
fn face_of(block: Block, piece: Piece, step: Int) -> Place? {
  var place = Place { column: piece.column, row: piece.band.from }
  while is_in_column(place.row) and block.at(place) == :butter { place.row += step }
  if is_in_column(place.row) { place } else { none }
}

// Warm butter rubs off both faces of each band, and is carried into the dough.
pub fn smear(edit block: Block, column: Int, strain: F32, edit rng: Rng) {
  for band in block.bands(column) {
    wear = strain * (0.7 + F32(band.thickness()) * 0.12)
    for depth in 0..min(round_by_chance(wear, edit rng), band.thickness()) {
      rub_off(edit block, Place { column, row: band.from + depth }, -drift(band, edit rng))
    }

    for depth in 0..min(round_by_chance(wear, edit rng), band.thickness()) {
      rub_off(edit block, Place { column, row: band.to - 1 - depth }, drift(band, edit rng))
    }
  }
}

fn drift(band: Band, edit rng: Rng) -> Int { rng.below(3 + band.thickness() / 2) }

fn rub_off(edit block: Block, place: Place, rows: Int) {
  block.mix_in(place)
  away = Place { column: place.column, row: place.row + rows }
  if is_in_column(away.row) and block.at(away) == :dough { block.trade(place, away) }
}

// Sheets that are folded thinner than a speck fall apart, and this share of the butter mixes in.
// Without that, further folds could shuffle the loose specks back into sheets.
pub fn crumble(edit block: Block, share: F64, edit rng: Rng) {
  for column in 0..column_count {
    for row in 0..row_count {
      if rng.float() < share { block.mix_in(Place { column, row }) }
    }
  }
}

// Rounds up or down at random, so that many small amounts add up to the right total.
fn round_by_chance(amount: F32, edit rng: Rng) -> Int {
  (amount + F32(rng.float())).floor().to_int_clamped(0, row_count)
}

fn is_in_column(row: Int) -> Bool { 0 <= row < row_count }
