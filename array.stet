import ./layout { Layout }

// An array that has been placed. Pass it back to free it, or to read it beside a later array.
pub type Array {
  internal label: Int,  // Its scratchpad's.
  internal id: Int,
  pub readonly layout: Layout,
  pub readonly stalls: Int,  // The extra cycles of the sweeps that it was allocated for.
}
  claim @layout.end() * @layout.word_bytes <= 1 << 56

pub Array is Equal

internal fn Array.new(label: Int, id: Int, layout: Layout, stalls: Int) -> Array {
  proved require layout.end() * layout.word_bytes <= 1 << 56

  Array { label, id, layout, stalls }
}
