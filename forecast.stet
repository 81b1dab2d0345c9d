// The stalls of a request, for each padding and each bank that the new array could start in.
//
// Most walks are charted, which counts them for all the paddings at once. The rest are tallied by
// busy_banks.stet, which is much slower, and so only for the paddings that are asked about.

import ./busy_banks
import ./chart { Chart }
import ./grid { Grid }
import ./layout { BankCount, Memory, max_banks }
import ./ring
import ./walk { Walk }
import ./words

pub type Forecast {
  memory: Memory,
  row_words: Size,

  // The charted stalls, as a base for each padding and what each start adds to that.
  base: [Int; max_banks] = [0; max_banks],
  added: List<u32> = [],
  least_added: [u32; max_banks] = [0; max_banks],

  uncharted: List<Walk> = [],
  uncharted_words: Int = 0,
}

// It can be asked about the paddings from 0 up to, but not including, `paddings`.
pub inline fn Forecast.new(
  walks: [Walk],
  row_words: Size,
  paddings: BankCount,
  memory: Memory,
) -> Forecast {
  var forecast = Forecast { memory, row_words }
  match (Grid.of(memory), memory.banks) {
    (some(grid), 4) => forecast.chart<4>(walks, paddings, grid)
    (some(grid), 8) => forecast.chart<8>(walks, paddings, grid)
    (some(grid), 16) => forecast.chart<16>(walks, paddings, grid)
    (some(grid), 32) => forecast.chart<32>(walks, paddings, grid)
    (some(grid), 64) => forecast.chart<64>(walks, paddings, grid)
    else => for walk in walks { forecast.leave_uncharted(walk) }
  }

  forecast
}

// No start has fewer stalls than this with the given padding.
pub fn Forecast.at_least(self, padding: Int) -> Int { @base[padding] + @least_added[padding] }

// The stalls with one padding. An empty list adds nothing.
pub type ByStart { base: Int, added: [u32], tallied: List<Int>, pub readonly at_least: Int }

pub inline fn Forecast.by_start(self, padding: Int) -> ByStart {
  banks = @memory.banks
  added = if @added.is_empty() { @added[..] } else { @added[padding * banks..][..banks] }
  var stalls = ByStart { base: @base[padding], added, tallied: [], at_least: @at_least(padding) }
  if not @uncharted.is_empty() {
    stalls.tallied = @tally(padding)
    stalls.at_least += stalls.tallied.min() else 0
  }

  stalls
}

pub fn ByStart.starting_in(self, bank: Int) -> Int {
  var stalls = @base
  if not @added.is_empty() { stalls += @added[bank] }
  if not @tallied.is_empty() { stalls += @tallied[bank] }
  stalls
}

// The first word in each busy bank is free, and every other word stalls.
fn Forecast.tally(self, padding: Int) -> List<Int> {
  busy = busy_banks.count(@uncharted, @row_words + padding, @memory)
  List.filled_by(@memory.banks, bank => @uncharted_words - busy.starting_in(bank))
}

simd fn Forecast.chart<n>(edit self, walks: [Walk], paddings: BankCount, grid: Grid) {
  var chart = Chart<n>.new(grid, @row_words, paddings)
  for walk in walks {
    if not chart.add(walk) { @leave_uncharted(walk) }
  }

  for padding in 0..n { @base[padding] = chart.base(padding) }
  @added = take chart.by_start
  for padding in 0..@added.size / n {
    @least_added[padding] = ring.least(ring.load<n>(@added, padding * n))
  }
}

fn Forecast.leave_uncharted(edit self, walk: Walk) {
  @uncharted.push(walk)
  @uncharted_words += words.count(walk, @memory.word_bytes)
}
