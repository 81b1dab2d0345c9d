// Why a call was refused.
pub type Refusal = no_room | unknown_array

pub Refusal is Shown {
  fn text(self) -> Text {
    match self {
      :no_room => "no hole is large enough for the array"
      :unknown_array => "the array has been freed, or is another scratchpad's"
    }
  }
}
