// Reads a picture that the page has saved. A test can only ask the browser for a canvas's pixels,
// so this undoes a PNG's compression (RFC 1951) and its filters by itself.
import cursor/low_bits { Reader }
import ./pixels { Rgb }

// The colors down one column of the picture, from the top.
pub fn colors_down(png: [u8], x: Int) -> List<Rgb> {
  if png[24..26] != [8, 6] { panic("the picture hasn't four bytes to a pixel") }
  width = Int(png.be32(16) else panic("the picture has no width"))
  var compressed = List<u8>(), at = 8
  while png.be32(at) is some(size) {
    if png[at + 4..].starts_with("IDAT") { compressed.extend(png[at + 8..at + 8 + Int(size)]) }
    at += Int(size) + 12
  }

  // A filter goes by the pixels above and to the left, so the rest of each row can be skipped.
  var above = List.filled((x + 2) * 4, 0), colors = List<Rgb>()
  rows = inflate(compressed[2..])
  for line in rows.chunks(1 + width * 4) {
    var row = List.filled(above.size, 0)
    for i in 4..row.size {
      row[i] = (Int(line[i - 3]) + predict(line[0], row[i - 4], above[i], above[i - 4])) % 256
    }

    colors.push(Rgb { red: row[x * 4 + 4], green: row[x * 4 + 5], blue: row[x * 4 + 6] })
    above = row
  }

  colors
}

fn predict(filter: u8, left: Int, up: Int, corner: Int) -> Int {
  match filter {
    0 => 0
    1 => left
    2 => up
    3 => (left + up) / 2
    else => [left, up, corner].min_by(it => (left + up - corner - it).abs()) else panic("no bytes")
  }
}

// A Huffman code: how many words it has of each length, and their symbols in order.
data Code { counts: List<Int>, symbols: List<Int> }

fn Code.new(lengths: [Int]) -> Code {
  used = List.filled_by(lengths.size, symbol => symbol).filter(symbol => lengths[symbol] > 0)
  counts = List.filled_by(15, less => lengths.count(length => length == less + 1))
  Code { counts, symbols: used.sorted_by(symbol => lengths[symbol]) }
}

fn Code.read(self, edit bits: Reader) -> Int {
  var word = 0, shorter = 0
  for count in @counts {
    word = word * 2 + bits.unsigned(1)
    if word < count { return @symbols[shorter + word] }
    word -= count
    shorter += count
  }

  panic("the code has no such word")
}

const length_order = [16, 17, 18, 0, 8, 7, 9, 6, 10, 5, 11, 4, 12, 3, 13, 2, 14, 1, 15]

// A block's codes for bytes and lengths, and for distances.
fn read_codes(edit bits: Reader, is_fixed: Bool) -> (Code, Code) {
  if is_fixed {
    runs = [(144, 8), (112, 9), (24, 7), (8, 8)]
    return (Code(runs.flat_map(run => List.filled(run.0, run.1))), Code(List.filled(30, 5)))
  }

  literals = bits.unsigned(5) + 257
  total = literals + bits.unsigned(5) + 1
  var first_lengths = List.filled(19, 0), lengths = List<Int>()
  for at in 0..bits.unsigned(4) + 4 { first_lengths[length_order[at]] = bits.unsigned(3) }
  code = Code(first_lengths)
  while lengths.size < total {
    match code.read(edit bits) {
      16 => lengths.append(List.filled(bits.unsigned(2) + 3, lengths[lengths.size - 1]))
      17 => lengths.grow_by(bits.unsigned(3) + 3, 0)
      18 => lengths.grow_by(bits.unsigned(7) + 11, 0)
      length => lengths.push(length)
    }
  }

  (Code(lengths[..literals]), Code(lengths[literals..]))
}

// After the first two groups of symbols, each group has one more extra bit than the last.
fn read_amount(edit bits: Reader, symbol: Int, group: Int) -> Int {
  extra = symbol / group - 1
  if extra <= 0 { symbol } else { ((group + symbol % group) << extra) + bits.unsigned(extra) }
}

fn inflate(compressed: [u8]) -> List<u8> {
  var bits = low_bits.reader(compressed), bytes = List<u8>(), is_last = false
  while not is_last {
    is_last = bits.unsigned(1) == 1
    kind = bits.unsigned(2)
    if kind == 0 {
      _ = bits.align()
      for _ in 0..bits.unsigned(32) % 65536 { bytes.push(u8(bits.unsigned(8))) }
      continue
    }

    (literals, distances) = read_codes(edit bits, kind == 1)
    loop {
      symbol = literals.read(edit bits)
      if symbol == 256 { break }
      if symbol < 256 {
        bytes.push(u8(symbol))
        continue
      }

      length = if symbol == 285 { 258 } else { read_amount(edit bits, symbol - 257, 4) + 3 }
      far = distances.read(edit bits)
      distance = read_amount(edit bits, far, 2) + 1
      for _ in 0..length { bytes.push(bytes[bytes.size - distance]) }
    }
  }

  bytes
}
