// A range of numbers. They may count anything, such as envelopes, bytes, precincts, piles or trays.

// It runs from `start` up to, but not including, `end`.
pub data Span { start: Size, end: Size }

pub fn Span.size(self) -> Size { @end - @start }
