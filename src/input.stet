// Reads the order and the scan. A large file is read in pieces, one on each core.
import cores
import io
import ./part { Span }
import ./scan { BadLine, Order, Scan }

// A smaller piece wouldn't repay starting a core, and nor would planning for fewer envelopes.
const smallest_piece = 1 << 20
const many_envelopes = 10_000

// This much stays in a core's cache, between being read and being parsed.
const chunk_size = 1 << 17

pub data BadFile { name: Text, line: BadLine }

pub fn read_order(path: Path) -> Order {
  input = io.reader(path)
  name = copy input.name
  var order = Order.new(), number = 0
  input.each_line(line => {
    number += 1
    order.add_line(line) catch problem { fail BadFile { name, line: BadLine { number, problem } } }
  })

  order
}

// Reads standard input if there's no path.
pub fn read_scan(path: Path?, take requested: Order?) -> Scan {
  opened = if path is some(named) { some(io.open(named)) } else { io.open_stdin() }
  file = take opened else return read_stream(io.stdin(), requested)
  stat = file.stat()
  if stat.kind is not :file or stat.size < 2 * smallest_piece {
    return read_stream(file.into_reader(), requested)
  }

  read_pieces(file, stat.size, min(stat.size / smallest_piece, cores.count()), requested)
}

fn read_stream(take stream: io.Reader, take requested: Order?) -> Scan {
  var input = stream, reader = scan.Reader.new(requested, is_first: true)
  piece = {
    while input.fill(1) > 0 {
      reader.add(input.buffered())
      input.skip(input.buffered().size)
    }

    reader.finish()
  } catch BadLine(line) {
    fail BadFile { name: input.name, line }
  }

  if piece.part.readable + piece.part.gaps.size < many_envelopes { cores.at_most(1) }
  scan.join([piece], requested)
}

// A bad line's number counts from the start of its own piece, until the ones before have been read.
type Outcome = done(scan.Piece) | bad(BadLine)

fn read_pieces(file: io.File, size: Size, count: Size, take requested: Order?) -> Scan {
  var spans = List<Span>(), start = 0
  for number in 1..=count {
    end = line_end(file, max(size / count * number, start), size)
    spans.push(Span { start, end: if number == count { size } else { end } })
    start = end
  }

  outcomes = cores.map(spans, span => {
    Outcome.done(read_piece(file, span, requested)) catch BadLine(line) { Outcome.bad(line) }
  })

  var pieces = List<scan.Piece>(), lines = 0
  for outcome in take outcomes {
    match take outcome {
      :done(piece) => {
        lines += piece.part.readable + piece.part.gaps.size
        pieces.push(piece)
      }
      :bad(line) => {
        fail BadFile { name: file.name, line: BadLine { ..line, number: lines + line.number } }
      }
    }
  }

  scan.join(pieces, requested)
}

// Returns the offset just past the next LF, or `size` if there's none.
fn line_end(file: io.File, from: Size, size: Size) -> Size {
  var at = from
  while at < size {
    bytes = file.read_exact(at, min(size - at, 4096)) else fail file.error(:busy)
    if bytes.find('\n') is some(found) { return at + found + 1 }
    at += bytes.size
  }

  size
}

// Fails with `busy` if the file has become shorter, as an `io.Reader` does.
fn read_piece(file: io.File, span: Span, requested: Order?) -> scan.Piece {
  var reader = scan.Reader.new(requested, is_first: span.start == 0)
  var buffer = List.filled(chunk_size, u8(0)), at = span.start
  while at < span.end {
    // Whole pages are the quickest to copy, so each read but the first starts on one.
    size = min(chunk_size - at % chunk_size, span.end - at)
    if file.read_at(at, edit buffer[..size]) < size { fail file.error(:busy) }
    reader.add(buffer[..size])
    at += size
  }

  reader.finish()
}
