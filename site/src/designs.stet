// A puzzle that someone is making, and the code that carries it in a link.
import codec

import ./chemistry { Liquid }
import ./pegboard { Pegboard, row_count }
import ./pouring { Drop, Mark, Pours }
import ./puzzles { max_par }
import ./splitting { Units }

pub data Design { board: Pegboard, drops: List<Drop> } where drops.size <= max_par

pub fn Design.pours(self) -> Pours {
  claim result.drops == @drops and result.allowed == max_par

  Pours.of(max_par, @drops)
}

// The code is hex. It has two bytes for each row, with a bit for each hole, then a count of the
// drops, and then three bytes for each of those. The count shows up a link that has been cut short.
const count_at = row_count * 2
const drop_size = 3

pub fn Design.code(self) -> Text {
  var bytes = List<u8>()
  for row in 0..row_count {
    var bits: u16 = 0
    for peg in @board.pegs {
      if peg.row == row { bits |= 1 << peg.column }
    }

    bytes.put_be16(bits)
  }

  bytes.push(u8(@drops.size))
  for drop in @drops {
    bytes.extend([u8(Int(drop.liquid)), u8(drop.units), u8(drop.mark)])
  }

  codec.hex(bytes)
}

// This is none for any text that `code` wouldn't have written.
pub fn Design.from_code(code: Str) -> Design? {
  claim never panics

  bytes = try codec.from_hex(code)
  var board = Pegboard()
  for hole in pegboard.all_holes() {
    bits = try bytes.be16(hole.row * 2)
    if (bits >> hole.column) & 1 == 1 { board.add(hole) }
  }

  var drops = List<Drop>()
  for i in 0..Int(try bytes.get(count_at)) {
    drops.push(try drop_at(bytes, count_at + 1 + i * drop_size))
  }

  if drops.size > max_par { return none }
  design = Design { board, drops }
  if design.code() == code { design } else { none }
}

fn drop_at(bytes: [u8], at: Size) -> Drop? {
  Drop {
    liquid: try Liquid.all.get(try bytes.get(at)),
    units: try Units.of(try bytes.get(at + 1)),
    mark: try Mark.of(try bytes.get(at + 2)),
  }
}
