// The stalls of a request, for each padding and each bank that the new array could start in.
//
// Most walks are charted, which counts them for all the paddings at once. The rest are tallied by
// busy_banks.stet, which is much slower, and so only for the paddings that are asked about.

import hint
import ./busy_banks
import ./chart { Chart }
import ./grid { Grid }
import ./layout { BankCount, Memory, max_banks }
import ./ring
import ./walk { Walk }
import ./words

pub type Forecast {
  memory: Memory,
  row_words: Size,

  // The charted stalls, as a base for each padding and what each start adds to that.
  base: [Int; max_banks] = [0; max_banks],
  added: List<u32> = [],
  least_added: [u32; max_banks] = [0; max_banks],

  uncharted: List<Walk> = [],
  uncharted_words: Int = 0,
}

// It can be asked about the paddings from 0 up to, but not including, `paddings`.
pub fn Forecast.new(
  walks: [Walk],
  row_words: Size,
  paddings: BankCount,
  memory: Memory,
) -> Forecast {
  var forecast = Forecast { memory, row_words }
  match (Grid.of(memory), memory.banks) {
    (some(grid), 4) => forecast.chart<4>(walks, paddings, grid)
    (some(grid), 8) => forecast.chart<8>(walks, paddings, grid)
    (some(grid), 16) => forecast.chart<16>(walks, paddings, grid)
    (some(grid), 32) => forecast.chart<32>(walks, paddings, grid)
    (some(grid), 64) => forecast.chart<64>(walks, paddings, grid)
    else => for walk in walks { forecast.leave_uncharted(walk) }
  }

  forecast
}

// No start has fewer stalls than this with the given padding.
pub fn Forecast.at_least(self, padding: Int) -> Int { @base[padding] + @least_added[padding] }

// The stalls with the given padding, for each bank that the array could start in.
pub fn Forecast.by_start(self, padding: Int) -> [Int; max_banks] {
  banks = @memory.banks
  var stalls = [@base[padding]; max_banks]
  if not @added.is_empty() {
    for bank, added in @added[padding * banks..][..banks] { stalls[bank] += added }
  }

  if not @uncharted.is_empty() {
    // The first word in each busy bank is free, and every other word stalls.
    busy = busy_banks.count(@uncharted, @row_words + padding, @memory)
    for bank in 0..banks { stalls[bank] += @uncharted_words - busy.starting_in(bank) }
  }

  stalls
}

simd fn Forecast.chart<n>(edit self, walks: [Walk], paddings: BankCount, grid: Grid) {
  hint.no_inline()
  var chart = Chart<n>.new(grid, @row_words, paddings)
  for walk in walks {
    if not chart.add(walk) { @leave_uncharted(walk) }
  }

  for padding in 0..n { @base[padding] = chart.base(padding) }
  @added = take chart.by_start
  for padding in 0..@added.size / n {
    @least_added[padding] = ring.least(ring.load<n>(@added, padding * n))
  }
}

fn Forecast.leave_uncharted(edit self, walk: Walk) {
  @uncharted.push(walk)
  @uncharted_words += words.count(walk, @memory.word_bytes)
}
