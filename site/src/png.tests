// Reads a picture that the page has saved. This copy of Stet has no library for PNG or zlib, so
// this has just what a browser's own pictures need: 8 bits a color, and no interlacing.

pub type Picture {
  pub readonly width: Int,
  pub readonly height: Int,
  channels: Int,
  rows: List<u8>,
}

pub fn Picture.read(png: [u8]) -> Picture {
  expect png[1..4] == "PNG".bytes and png[24] == 8 and png[25] is 2 | 6 and png[28] == 0
  var packed = List<u8>(), at = 8
  while at < png.size {
    size = number_at(png, at)
    if png[at + 4..at + 8] == "IDAT".bytes { packed.extend(png[at + 8..at + 8 + size]) }
    at += size + 12
  }

  var picture = Picture {
    width: number_at(png, 16),
    height: number_at(png, 20),
    channels: if png[25] == 6 { 4 } else { 3 },
    rows: inflate(packed[2..]),
  }

  picture.unfilter()
  picture
}

// Snow's shadows are blue, so a print shows best in how red a pixel is.
pub fn Picture.red_at(self, x: Int, y: Int) -> Int {
  require 0 <= x < @width and 0 <= y < @height

  @rows[y * @row_size() + 1 + x * @channels]
}

pub fn Picture.rgb_at(self, x: Int, y: Int) -> (Int, Int, Int) {
  require 0 <= x < @width and 0 <= y < @height

  at = y * @row_size() + 1 + x * @channels
  (@rows[at], @rows[at + 1], @rows[at + 2])
}

fn number_at(png: [u8], at: Int) -> Int { png.be32(at) else panic("the picture is cut short") }

// Each row begins with the number of its filter.
fn Picture.row_size(self) -> Int { 1 + @width * @channels }

fn Picture.unfilter(edit self) {
  size = @row_size()
  for y in 0..@height {
    filter = @rows[y * size]
    for i in 1..size {
      at = y * size + i
      left = if i > @channels { Int(@rows[at - @channels]) } else { 0 }
      above = if y > 0 { Int(@rows[at - size]) } else { 0 }
      corner = if i > @channels and y > 0 { Int(@rows[at - size - @channels]) } else { 0 }
      @rows[at] = u8.wrap(Int(@rows[at]) + predicted(filter, left, above, corner))
    }
  }
}

fn predicted(filter: u8, left: Int, above: Int, corner: Int) -> Int {
  match filter {
    0 => 0
    1 => left
    2 => above
    3 => (left + above) / 2
    else => [left, above, corner].min_by(it => (left + above - corner - it).abs()) else left
  }
}

// The rest is DEFLATE, from RFC 1951.
type Bits { bytes: [u8], at: Int = 0 }

fn Bits.number(edit self, width: Int) -> Int {
  var number = 0
  for place in 0..width {
    number += ((Int(@bytes[@at / 8]) >> (@at % 8)) & 1) << place
    @at += 1
  }

  number
}

// A Huffman code, as the symbols whose codes have each length from 1 to 15.
type Code = List<List<Int>>

fn code_of(lengths: [Int]) -> Code {
  var code = List.filled(15, List<Int>())
  for symbol, length in lengths {
    if length > 0 { code[length - 1].push(symbol) }
  }

  code
}

fn Bits.symbol(edit self, code: Code) -> Int {
  var index = 0
  for symbols in code {
    index = 2 * index + @number(1)
    if index < symbols.size { return symbols[index] }
    index -= symbols.size
  }

  panic("no symbol has that code")
}

// These two give a block's code for bytes and lengths, and its code for distances.
fn fixed_codes() -> (Code, Code) {
  lengths = List.filled(144, 8) + List.filled(112, 9) + List.filled(24, 7) + List.filled(8, 8)
  (code_of(lengths), code_of(List.filled(30, 5)))
}

fn Bits.codes(edit self) -> (Code, Code) {
  literals = @number(5) + 257
  distances = @number(5) + 1
  order = [16, 17, 18, 0, 8, 7, 9, 6, 10, 5, 11, 4, 12, 3, 13, 2, 14, 1, 15]
  var length_lengths = [0; 19], lengths = List<Int>()
  for symbol in order[..@number(4) + 4] { length_lengths[symbol] = @number(3) }
  length_code = code_of(length_lengths)
  while lengths.size < literals + distances {
    (length, count) = match @symbol(length_code) {
      16 => (lengths[lengths.size - 1], 3 + @number(2))
      17 => (0, 3 + @number(3))
      18 => (0, 11 + @number(7))
      plain => (plain, 1)
    }

    lengths.grow_by(count, length)
  }

  (code_of(lengths[..literals]), code_of(lengths[literals..]))
}

// Lengths and distances have symbols in groups, each with one more extra bit than the last.
fn Bits.amount(edit self, symbol: Int, group: Int) -> Int {
  if symbol < group { return symbol }
  extra = symbol / group - 1
  ((group + symbol % group) << extra) + @number(extra)
}

fn inflate(packed: [u8]) -> List<u8> {
  var bits = Bits { bytes: packed }, bytes = List<u8>()
  loop {
    is_last = bits.number(1) == 1
    kind = bits.number(2)
    if kind == 0 {
      bits.at = bits.at.round_up(8)
      for _ in 0..(bits.number(32) & 0xffff) { bytes.push(u8(bits.number(8))) }
    } else {
      (literals, distances) = if kind == 1 { fixed_codes() } else { bits.codes() }
      bits.unpack_block(literals, distances, edit bytes)
    }

    if is_last { return bytes }
  }
}

fn Bits.unpack_block(edit self, literals: Code, distances: Code, edit bytes: List<u8>) {
  loop {
    symbol = @symbol(literals)
    if symbol == 256 { return }
    if symbol < 256 {
      bytes.push(u8(symbol))
    } else {
      length = if symbol == 285 { 258 } else { 3 + @amount(symbol - 257, 4) }
      distance_symbol = @symbol(distances)
      distance = 1 + @amount(distance_symbol, 2)
      for _ in 0..length { bytes.push(bytes[bytes.size - distance]) }
    }
  }
}
