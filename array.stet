import ./layout { Layout }

// An array that has been placed. Pass it back to free it, or to read it beside a later array.
pub type Array {
  internal id: Int,
  pub readonly layout: Layout,
  pub readonly stalls: Int,  // The extra cycles of the sweeps that it was allocated for.
}

pub Array is Equal

internal fn Array.new(id: Int, layout: Layout, stalls: Int) -> Array {
  Array { id, layout, stalls }
}
