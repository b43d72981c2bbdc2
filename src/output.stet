// Prints a plan. A long one is worded on all cores, while the part that's ready is being written.
import cores
import io
import ./plan { Plan }
import ./report

// A shorter plan wouldn't repay starting the cores.
const many_passages = 64

// A file is quickest to write in equal chunks whose size is a power of two.
const chunk_size = 1 << 17

// `names` has the precincts' names, in the requested order.
pub fn print_plan(plan: Plan, names: [Text]) {
  passages = report.passages(plan)
  var rest = List<u8>()
  if passages.size < many_passages {
    for passage in passages { add_text(edit rest, passage.text(plan, names)) }
  } else {
    rest = cores.fold(passages, :in_order, rest, passage => passage.text(plan, names), add_text)
  }

  io.write_stdout(rest)
}

// Prints `chunk` each time that it fills.
fn add_text(edit chunk: List<u8>, take text: List<u8>) {
  var at = 0
  while at < text.size {
    end = min(at + chunk_size - chunk.size, text.size)
    chunk.extend(text[at..end])
    at = end
    if chunk.size == chunk_size {
      io.write_stdout(chunk)
      chunk.clear()
    }
  }
}
