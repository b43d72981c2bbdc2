// Works out the instructions for a stack that needs no pass.
import ./span { Span }
import ./stack { Stack }

// Returns what to take out by hand, by positions in the scan. It goes from back to front, so that
// taking one span doesn't shift the next.
pub fn unreadable_spans(stack: Stack) -> List<Span> {
  var spans = List<Span>()
  stack.each_unreadable_backward(position => {
    if edit spans.last() is some(span) and span.start == position + 1 {
      span.start = position
    } else {
      spans.push(Span { start: position, end: position + 1 })
    }
  })

  spans
}
