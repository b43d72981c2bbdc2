// Reads the order and the scan. A large file is read in pieces, one on each core.
import cores
import io
import system
import ./joining { all_scanned }
import ./name_check { BadLine }
import ./order_file { Order }
import ./reading { is_complete_lines }
import ./scan { Scan }
import ./scan_reader { Piece, scanned_in }
import ./span { Span }

// A smaller piece wouldn't repay starting a core.
const smallest_piece = 1 << 20

// This much stays in a core's cache, between being read and being parsed.
const chunk_size = 1 << 17

pub data BadFile { name: Text, line: BadLine }

pub fn read_order(path: Path, has_groups: Bool) -> Order {
  file = io.open(path)
  unless_changed(file, () => read_order_lines(file.reader(), has_groups))
}

fn read_order_lines(take input: io.Reader, has_groups: Bool) -> Order {
  name = copy input.name
  var order = Order.new(), number = 0
  input.each_line(line => {
    number += 1
    (if has_groups { order.add_group(line) } else { order.add_line(line) }) catch problem {
      fail BadFile { name, line: BadLine { number, problem } }
    }
  })

  order
}

// Reads standard input if there's no path.
pub fn read_scan(path: Path?, take requested: Order?) -> Scan {
  // The stack has all that's in the file or on standard input, and nothing else.
  claim never uses files except [files.read]
  claim every text: List<u8> {
    if succeeds and path is some(named) and io.holds(named.display(), text) {
      result.has_just(scanned_in(text, true))
    }
  }

  claim every text: List<u8> {
    if succeeds and path is none and stdin_holds(text) { result.has_just(scanned_in(text, true)) }
  }

  claim if succeeds and requested is some(order) { result.names == order.precincts.names }

  opened = if path is some(named) { some(io.open(named)) } else { io.open_stdin() }

  // A closure can't give away what it captures, so without `take` a long order would be copied.
  var order = requested
  unless_changed(opened, () => {
    file = opened else return read_stream(io.stdin(), order.take())
    if file.stat().kind is not :file { return read_stream(file.reader(), order.take()) }

    size = file.size()
    if size < 2 * smallest_piece { return read_stream(file.reader(), order.take()) }
    read_pieces(file, size, min(size / smallest_piece, cores.count()), order.take())
  })
}

// Fails with `changed` if the file, or else standard input, changes during `read`. Unlike
// `File.fail_if_changed`, this accepts a pipe, and blames the change for any bad line that it left.
inline fn unless_changed<T: Owned>(
  file: read io.File?,
  read: fn() -> T fails BadFile | io.Error,
) -> T {
  before = version_of(file)
  changed = io.Error { path: file?.name else "standard input", reason: :changed }
  contents = read() catch e {
    // A read fails with `busy` if the file has shrunk, and it may have been put back since.
    was_shorter = before is not none and e is io.Error(failure) and failure.reason is :busy
    if was_shorter or version_of(file) != before { fail changed }
    fail e
  }

  if version_of(file) != before { fail changed }
  contents
}

// Returns the size and modification time of an ordinary file, and none for anything else. Standard
// input can be one even if `open_stdin` gave no file, as when some of it has been read already.
fn version_of(file: read io.File?) -> (Int, system.FileTime)? {
  stat = if file is some(opened) { opened.stat() } else { try io.stat("/dev/stdin") }
  if stat.kind is :file { (stat.size, stat.modified) } else { none }
}

// Standard input is read as a file if it was redirected from one, and otherwise as a stream.
spec fn stdin_holds(text: [u8]) -> Bool {
  (every io.open_stdin() returned opened {
    if opened is some(file) { io.holds(file.name, text) }
  }) and (every io.stdin() returned stream { io.holds(stream.name, text) })
}

fn read_stream(take stream: io.Reader, take requested: Order?) -> Scan {
  claim never uses files except [files.read]
  claim every text: List<u8> {
    if succeeds
        and stream.position() == 0
        and stream.end >= text.size
        and io.holds(stream.name, text) {
      result.has_just(scanned_in(text, true))
    }
  }

  spec (name, start, end) = (stream.name, stream.position(), stream.end)
  var input = stream, reader = scan_reader.Reader.new(requested, is_first: true)
  piece = {
    while input.fill(1) > 0 {
      invariant input.name == name and input.end == end and reader.is_sound() and reader.is_first
      invariant every text: List<u8> {
        if start == 0 and end >= text.size and io.holds(name, text) {
          input.position() <= text.size and reader.text() == text[..input.position()]
        }
      }

      reader.add(input.buffered())
      input.skip(input.buffered().size)
    }

    reader.finish()
  } catch BadLine(line) {
    fail BadFile { name: input.name, line }
  }

  joining.join([piece], requested)
}

// A bad line's number counts from the start of its own piece, until the ones before have been read.
type Outcome = done(Piece) | bad(BadLine)

fn read_pieces(file: io.File, size: Size, count: Size, take requested: Order?) -> Scan {
  claim never uses files except [files.read]
  claim every text: List<u8> {
    if succeeds and text.size == size and io.holds(file.name, text) {
      result.has_just(scanned_in(text, true))
    }
  }

  spans = cut_at_lines(file, size, count)
  outcomes = cores.map(spans, span => {
    Outcome.done(read_piece(file, span, requested)) catch BadLine(line) { Outcome.bad(line) }
  })

  prove every text: List<u8> {
    if text.size == size and io.holds(file.name, text) {
      every at in 0..count {
        if outcomes[at] is :done(piece) {
          piece.scanned == scanned_in(text[spans[at].start..spans[at].end], spans[at].start == 0)
        }
      }
    }
  }

  var pieces = List<Piece>(), lines = 0
  for done, outcome in take outcomes {
    invariant every text: List<u8> {
      if text.size == size and io.holds(file.name, text) {
        all_scanned(pieces)
          == scanned_in(text[..if done == 0 { 0 } else { spans[done - 1].end }], true)
      }
    }

    prove every text: List<u8> {
      if text.size == size and io.holds(file.name, text) {
        span = spans[done]
        scanned_in(text[..span.end], true)
          == scanned_in(text[..span.start], true)
            + scanned_in(text[span.start..span.end], span.start == 0)
      }
    } by {
      scan_reader.pieces_join(text, spans[done].start, spans[done].end)
    }

    match take outcome {
      :done(piece) => {
        lines += piece.part.readable + piece.part.gaps.size
        pieces.push(piece)
      }
      :bad(line) => {
        fail BadFile { name: file.name, line: BadLine { ..line, number: lines + line.number } }
      }
    }
  }

  joining.join(pieces, requested)
}

fn cut_at_lines(file: io.File, size: Size, count: Size) -> List<Span> {
  require count > 0
  claim if succeeds {
    result.size == count and result[count - 1].end == size and every at in 0..count {
      result[at].start <= result[at].end <= size
        and result[at].start == if at == 0 { 0 } else { result[at - 1].end }
    }
  }

  claim every text: List<u8> {
    if succeeds and text.size == size and io.holds(file.name, text) {
      every span in result { can_cut(text, span.start) }
    }
  }

  var spans = List<Span>(), start = 0
  for number in 0..count {
    end = if number + 1 == count {
      size
    } else {
      line_end(file, max(size / count * (number + 1), start), size)
    }

    spans.push(Span { start, end })
    start = end
  }

  spans
}

spec fn can_cut(text: [u8], at: Int) -> Bool {
  at == text.size or (0 <= at < text.size and is_complete_lines(text[..at]))
}

// Returns the offset just past the next LF, or `size` if there's none.
fn line_end(file: io.File, from: Size, size: Size) -> Size {
  claim if succeeds { min(from, size) <= result <= size }
  claim every text: List<u8> {
    if succeeds and text.size == size and io.holds(file.name, text) { can_cut(text, result) }
  }

  var at = from
  while at < size {
    bytes = file.read_exact(at, min(size - at, 4096)) else fail file.error(:busy)
    if bytes.find('\n') is some(found) { return at + found + 1 }
    at += bytes.size
  }

  size
}

// Fails with `busy` if the file has become shorter, as an `io.Reader` does.
fn read_piece(file: io.File, span: Span, requested: Order?) -> Piece {
  claim every text: List<u8> {
    if succeeds and span.start <= span.end <= text.size and io.holds(file.name, text) {
      result.scanned == scanned_in(text[span.start..span.end], span.start == 0)
    }
  }

  var reader = scan_reader.Reader.new(requested, is_first: span.start == 0)
  var buffer = List.filled(chunk_size, u8(0)), at = span.start
  while at < span.end {
    invariant every text: List<u8> {
      if span.start <= span.end <= text.size and io.holds(file.name, text) {
        span.start <= at <= span.end and reader.text() == text[span.start..at]
      }
    }

    // Whole pages are the quickest to copy, so each read but the first starts on one.
    size = min(chunk_size - at % chunk_size, span.end - at)
    if file.read_at(at, edit buffer[..size]) < size { fail file.error(:busy) }
    reader.add(buffer[..size])
    at += size
  }

  reader.finish()
}
