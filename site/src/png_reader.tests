// Reads the PNG files that a canvas makes, for tests. This toolchain has no decoder of its own.
import test_tabs { TestColor }

pub type Picture {
  pub readonly width: Int,
  pub readonly height: Int,
  channels: Int,
  bytes: List<u8>,
}

pub fn Picture.color_at(self, x: Int, y: Int) -> TestColor {
  require 0 <= x < @width and 0 <= y < @height

  at = (y * @width + x) * @channels
  TestColor { r: @bytes[at], g: @bytes[at + 1], b: @bytes[at + 2], a: 255 }
}

pub fn read_png(file: [u8]) -> Picture {
  expect file[1..4] == "PNG".bytes

  // It has eight bits to a channel, in RGB or RGBA, and isn't interlaced.
  expect file[24] == 8 and file[25] is 2 | 6 and file[28] == 0
  (width, height, channels) =
    (number_at(file, 16), number_at(file, 20), if file[25] == 6 { 4 } else { 3 })

  var packed = List<u8>(), at = 8
  while at < file.size {
    end = at + 8 + number_at(file, at)
    if file[at + 4..at + 8] == "IDAT".bytes { packed.extend(file[at + 8..end]) }
    at = end + 4
  }

  rows = inflate(packed[2..])
  expect rows.size == height * (width * channels + 1)
  Picture { width, height, channels, bytes: unfilter(rows, width * channels, channels) }
}

fn number_at(file: [u8], at: Int) -> Int { Int(file.be32(at) else panic("the file is cut short")) }

// Each row starts with its filter, which says how its bytes were guessed from their neighbors.
fn unfilter(rows: [u8], row_size: Int, channels: Int) -> List<u8> {
  var bytes = List<u8>()
  for row in rows.chunks(row_size + 1) {
    for i, difference in row[1..] {
      (at, has_left, has_above) = (bytes.size, i >= channels, bytes.size >= row_size)
      left: Int = if has_left { bytes[at - channels] } else { 0 }
      above: Int = if has_above { bytes[at - row_size] } else { 0 }
      corner: Int = if has_left and has_above { bytes[at - row_size - channels] } else { 0 }
      guess = match row[0] {
        0 => 0
        1 => left
        2 => above
        3 => (left + above) / 2
        else => [left, above, corner].min_by(it => (left + above - corner - it).abs())
          else panic("there are three")
      }

      bytes.push(u8.wrap(guess + difference))
    }
  }

  bytes
}

// The rest is RFC 1951.

type Bits { bytes: [u8], at: Int = 0 }

fn Bits.next(edit self, count: Int) -> Int {
  var number = 0
  for place in 0..count {
    number += ((Int(@bytes[@at / 8]) >> (@at % 8)) & 1) << place
    @at += 1
  }

  number
}

// A Huffman code, as the symbols that have each length from 1 to 15.
type Code { symbols: List<List<Int>> }

fn Code.new(lengths: [Int]) -> Code {
  var symbols = List.filled(15, List<Int>())
  for symbol, length in lengths {
    if length > 0 { symbols[length - 1].push(symbol) }
  }

  Code { symbols }
}

fn Bits.next_symbol(edit self, code: Code) -> Int {
  var index = 0
  for symbols in code.symbols {
    index = index * 2 + @next(1)
    if index < symbols.size { return symbols[index] }
    index -= symbols.size
  }

  panic("no symbol has that code")
}

fn inflate(packed: [u8]) -> List<u8> {
  var bits = Bits { bytes: packed }, bytes = List<u8>()
  loop {
    is_last = bits.next(1) == 1
    match bits.next(2) {
      0 => {
        bits.at = bits.at.ceil_div(8) * 8
        for _ in 0..bits.next(32) % 65536 { bytes.push(u8(bits.next(8))) }
      }
      1 => {
        lengths = List.filled(144, 8) + List.filled(112, 9) + List.filled(24, 7) + List.filled(8, 8)
        read_block(edit bits, Code(lengths), Code(List.filled(30, 5)), edit bytes)
      }
      else => {
        (literals, distances) = read_codes(edit bits)
        read_block(edit bits, literals, distances, edit bytes)
      }
    }

    if is_last { return bytes }
  }
}

fn read_codes(edit bits: Bits) -> (Code, Code) {
  order = [16, 17, 18, 0, 8, 7, 9, 6, 10, 5, 11, 4, 12, 3, 13, 2, 14, 1, 15]

  literal_count = bits.next(5) + 257
  distance_count = bits.next(5) + 1
  var code_lengths = List.filled(19, 0), lengths = List<Int>()
  for i in 0..bits.next(4) + 4 { code_lengths[order[i]] = bits.next(3) }
  code = Code(code_lengths)
  while lengths.size < literal_count + distance_count {
    match bits.next_symbol(code) {
      16 => lengths.grow_by(3 + bits.next(2), copy lengths[lengths.size - 1])
      17 => lengths.grow_by(3 + bits.next(3), 0)
      18 => lengths.grow_by(11 + bits.next(7), 0)
      length => lengths.push(length)
    }
  }

  (Code(lengths[..literal_count]), Code(lengths[literal_count..]))
}

fn read_block(edit bits: Bits, literals: Code, distances: Code, edit bytes: List<u8>) {
  loop {
    symbol = bits.next_symbol(literals)
    if symbol == 256 { return }
    if symbol < 256 {
      bytes.push(u8(symbol))
      continue
    }

    length = if symbol == 285 { 258 } else { 3 + read_amount(edit bits, symbol - 257, 4) }
    distance_symbol = bits.next_symbol(distances)
    distance = 1 + read_amount(edit bits, distance_symbol, 2)
    for _ in 0..length { bytes.push(copy bytes[bytes.size - distance]) }
  }
}

// After the first two groups of symbols, each group is followed by one more bit than the last.
fn read_amount(edit bits: Bits, symbol: Int, group: Int) -> Int {
  extra = symbol / group - 1
  if extra <= 0 { symbol } else { ((group + symbol % group) << extra) + bits.next(extra) }
}
