import random

test "a line is only ever given its own code" (lines: List<List<u8>>, others: List<List<u8>>) {
  var cache = LineCache.new(), model = Map<List<u8>, Code>()
  for line in lines { cache.add(line, model.get_or_insert(line, Code(model.size))) }
  for line in lines + others + lines.map(line => line + [0]) {
    if cache.get(line) is some(code) { expect model.get(line) == code }
  }
}

test "a line of zeros doesn't match a code that's missing from its table" {
  var cache = LineCache.new()
  size = each(1..=longest_line)
  cache.add(List.filled(size, u8('a')), 5)
  expect cache.get(List.filled(size, u8(0))) is none

  var codes = List.filled(9, ShortCode(0))
  expect cache.read_lines((List.filled(size, u8(0)) + ['\n']).repeat(20), size, edit codes) == 0
}

test "lines of each size are read in bulk, up to one that's different" {
  size = each(3..=longest_line)
  names = List.filled_by(200, code => code.zero_pad(size))
  var cache = LineCache.new(), rng = random.new(1), codes = List.filled(400, ShortCode(0))
  for code, name in names { cache.add(name, Code(code)) }

  wanted = List.filled_by(300, _ => ShortCode(rng.below(names.size)))
  text = wanted.map(code => "{names[code]}\n").join("")
  for ending in ["?", "{names[0]}0", "x{names[0][1..]}", "{names[0][1..]}x"] {
    expect cache.read_lines("{text}{ending}\n{text}", size, edit codes) == wanted.size
    expect codes[..wanted.size] == wanted
  }
}

test "tuning finds a multiplier that suits numbered names, and keeps their codes" {
  lines = List.filled_by(3000, code => "PCT-{code.zero_pad(4)}")
  var table = Table.new(lines[0], 0)
  for code, line in lines { table.add(line, u16(code)) }
  table.rebuild(table.codes(), table.shift, 0x0123_4567_89ab_cdef)
  table.lookups = 1 << 20
  table.tune()
  expect table.displaced == 0
  for code, line in lines { expect table.get(line) == Code(code) }
}
