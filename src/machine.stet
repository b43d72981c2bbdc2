// The sorter that a plan is for, and the numbers of its bins.
import ./radix

pub type BinCount = Int where it >= 2, "has to be 2 or more"
pub type Capacity = Int where it >= 1, "has to be 1 or more"

// `bins` counts a jammed bin, but not the review bin, which has the same capacity as the others.
pub data Machine { bins: BinCount, capacity: Capacity, jammed: Int? = none }
  where jammed is not some(bin) or 1 <= bin <= bins

// The sorting bins are numbered from 1, as the operator sees them.
pub type BinNumber = Size
pub const review_bin = 0

pub spec fn Machine.can_sort_into(self, bin: Int) -> Bool {
  review_bin < bin <= @bins and not (@jammed is some(jammed) and jammed == bin)
}

pub fn Machine.working_bins(self) -> radix.Base { @bins - Int(@jammed is not none) }

// Returns the bin that a pass sends a sequence to. The digits take the working bins in order.
pub fn Machine.bin_for(self, sequence: Size, pass: Size) -> BinNumber {
  claim result == @bin_of(sequence, pass) and @can_sort_into(result)

  bin = radix.digit(sequence, @working_bins(), pass) + 1
  if @jammed is some(jammed) and bin >= jammed { bin + 1 } else { bin }
}

pub spec fn Machine.bin_of(self, sequence: Int, pass: Int) -> Int {
  digit = radix.digit_of(sequence, @working_bins(), pass)
  digit + 1 + Int(@jammed is some(jammed) and jammed <= digit + 1)
}
