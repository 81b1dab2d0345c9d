// Why a call was refused.
pub type Refusal =
  | no_room
  | unknown_array
  | out_of_bounds(ReadIndex)
  | too_many_reads
  | too_many_arrays
  | cannot_align

// A read's place in a request, counted from 0.
pub data ReadIndex { sweep: Size, read: Size }

pub Refusal is Shown {
  fn text(self) -> Text {
    match self {
      :no_room => "the holes have no room for the request"
      :unknown_array => "the array has been freed, is another scratchpad's, or isn't in the request"
      :out_of_bounds(at) => "read {at.read} of sweep {at.sweep} goes outside its array"
      :too_many_reads => "the sweeps read 2^63 bytes or more, which is too many to count"
      :too_many_arrays => "a request may ask for at most 4 arrays"
      :cannot_align => "no allowed padding aligns the array's rows"
    }
  }
}
