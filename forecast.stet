// The stalls of a request, for each padding and each bank that the new array could start in.
//
// Most walks are charted, which counts them for all the paddings at once. The rest are tallied by
// busy_banks.stet, which is much slower, and so only for the paddings that are asked about.

import ./bank_set { Bank }
import ./busy_banks
import ./chart { Chart }
import ./grid { Grid }
import ./layout { BankCount, Count, Layout, Memory, max_banks }
import ./ring
import ./totals
import ./walk { Walk, max_arrays }
import ./words

pub type Stalls = Int where it >= 0

pub type Forecast {
  pub readonly memory: Memory,
  pub readonly row_words: Count,
  pub readonly paddings: BankCount,  // It covers those from 0 up to, but not including, this.

  // The charted stalls, as a base for each padding and what each start adds to that.
  base: [Int; max_banks] = [0; max_banks],
  added: List<u32> = [],
  least_added: [u32; max_banks] = [0; max_banks],

  uncharted: List<Walk> = [],
  uncharted_words: Int = 0,
}
  claim @paddings <= @memory.banks
  claim @added.is_empty() or @added.size == @paddings * @memory.banks
  claim every padding in 0..@paddings {
    every bank in 0..@memory.banks {
      @least_added[padding] <= added_at(@added, padding * @memory.banks + bank)
    }
  }

spec fn added_at(added: [u32], at: Int) -> Int {
  if 0 <= at < added.size { added[at] } else { 0 }
}

pub inline fn Forecast.new(
  walks: [Walk],
  row_words: Count,
  paddings: BankCount,
  memory: Memory,
) -> Forecast {
  require paddings <= memory.banks
  claim result.memory == memory and result.row_words == row_words and result.paddings == paddings

  var forecast = Forecast { memory, row_words, paddings }
  match (Grid.of(memory), memory.banks) {
    (some(grid), 4) => forecast.chart<4>(walks, grid)
    (some(grid), 8) => forecast.chart<8>(walks, grid)
    (some(grid), 16) => forecast.chart<16>(walks, grid)
    (some(grid), 32) => forecast.chart<32>(walks, grid)
    (some(grid), 64) => forecast.chart<64>(walks, grid)
    else => for walk in walks { forecast.leave_uncharted(walk) }
  }

  forecast
}

// The stalls that are forecast for one padding and one bank to start in.
pub spec fn Forecast.stalls(self, padding: Int, bank: Int) -> Int {
  require 0 <= padding < @paddings

  tallied = if @tally(padding) is some(list) and 0 <= bank < list.size { list[bank] } else { 0 }
  @base[padding] + added_at(@added, padding * @memory.banks + bank) + tallied
}

// The same, for a layout with any start. Its padding has to be covered, but for whole rotations.
pub spec fn Forecast.stalls_of(self, placed: Layout) -> Int {
  require placed.padding_words % @memory.banks < @paddings

  @stalls(placed.padding_words % @memory.banks, placed.start_word % @memory.banks)
}

// No start has fewer stalls than this with the given padding.
pub fn Forecast.at_least(self, padding: Bank) -> Int {
  require padding < @paddings
  claim every bank in 0..@memory.banks { result <= @stalls(padding, bank) }

  totals.sum(@base[padding], @least_added[padding])
}

// The stalls with one padding. An empty list adds nothing.
pub type ByStart { base: Int, added: [u32], tallied: List<Stalls>, pub readonly at_least: Int }

pub spec fn ByStart.covers(self, banks: Int) -> Bool {
  (@added.is_empty() or banks <= @added.size) and (@tallied.is_empty() or banks <= @tallied.size)
}

pub spec fn ByStart.stalls(self, bank: Int) -> Int {
  @base + added_at(@added, bank) + if 0 <= bank < @tallied.size { @tallied[bank] } else { 0 }
}

pub inline fn Forecast.by_start(self, padding: Bank) -> ByStart {
  require padding < @paddings
  claim result.covers(@memory.banks)
  claim every bank in 0..@memory.banks {
    result.at_least <= result.stalls(bank) == @stalls(padding, bank)
  }

  banks = @memory.banks
  added = if @added.is_empty() { @added[..] } else { @added[padding * banks..][..banks] }
  var stalls = ByStart { base: @base[padding], added, tallied: [], at_least: @at_least(padding) }
  if @tally(padding) is some(tallied) {
    totals.add(edit stalls.at_least, tallied.min() else 0)
    stalls.tallied = tallied
  }

  stalls
}

pub fn ByStart.starting_in(self, bank: Bank) -> Int {
  proved require @covers(bank + 1)
  claim result == @stalls(bank)

  var stalls = @base
  if not @added.is_empty() { totals.add(edit stalls, @added[bank]) }
  if not @tallied.is_empty() { totals.add(edit stalls, @tallied[bank]) }
  stalls
}

// The uncharted stalls for each start, or none if every walk was charted. The first word in each
// busy bank is free, and every other word stalls.
fn Forecast.tally(self, padding: Bank) -> List<Stalls>? {
  claim if result is some(list) { list.size == @memory.banks }

  if @uncharted.is_empty() { return none }
  pitch: Bank = (@row_words + padding) % @memory.banks
  busy = busy_banks.count(@uncharted, [pitch; max_arrays], moved: 0, @memory)
  List.filled_by(@memory.banks, bank => {
    Stalls.of(totals.difference(@uncharted_words, busy.starting_in(bank))) else totals.miscounted()
  })
}

simd fn Forecast.chart<n>(edit self, walks: [Walk], grid: Grid) {
  require @paddings <= n == @memory.banks, @added.is_empty()
  proved require ring.is_ring_size(n), grid.banks == n
  claim @memory == old @memory and @row_words == old @row_words and @paddings == old @paddings

  var chart = Chart<n>.new(grid, @row_words, @paddings)
  for walk in walks {
    if not chart.add(walk) { @leave_uncharted(walk) }
  }

  for padding in 0..n { @base[padding] = chart.base(padding) }
  @added = chart.into_by_start()
  for padding in 0..@added.size / n {
    @least_added[padding] = ring.least(ring.load<n>(@added, padding * n))
  }
}

fn Forecast.leave_uncharted(edit self, walk: Walk) {
  @uncharted.push(walk)
  totals.add(edit @uncharted_words, words.count(walk, @memory.word_bytes))
}
