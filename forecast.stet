// The stalls of a request, for each padding and each bank that the new array could start in.
//
// Most walks are charted, which counts them for all the paddings at once. The rest are tallied by
// busy_banks.stet, which is much slower, and so only for the paddings that are asked about.

import ./bank_set { Bank }
import ./block
import ./busy_banks
import ./layout { Memory, max_banks }
import ./period { remainder }
import ./walk { Walk }
import ./words

pub type Forecast {
  memory: Memory,
  row_words: Int,

  // The charted walks' stalls, for each padding.
  by_padding: [Int; max_banks] = [0; max_banks],

  uncharted: List<Walk> = [],
  uncharted_words: Int = 0,
}

pub fn Forecast.new(walks: [Walk], row_words: Int, memory: Memory) -> Forecast {
  var forecast = Forecast { memory, row_words }
  match memory.banks {
    1..=8 => forecast.add_walks<8>(walks)
    9..=16 => forecast.add_walks<16>(walks)
    17..=32 => forecast.add_walks<32>(walks)
    else => forecast.add_walks<max_banks>(walks)
  }

  forecast
}

// No start has fewer stalls than this with the given padding.
pub fn Forecast.at_least(self, padding: Int) -> Int { @by_padding[padding] }

// The stalls with the given padding, for each bank that the array could start in.
pub fn Forecast.by_start(self, padding: Int) -> [Int; max_banks] {
  var stalls = [@by_padding[padding]; max_banks]
  if not @uncharted.is_empty() {
    // The first word in each busy bank is free, and every other word stalls.
    busy = busy_banks.count(@uncharted, @row_words + padding, @memory)
    for bank in 0..@memory.banks { stalls[bank] += @uncharted_words - busy.starting_in(bank) }
  }

  stalls
}

// This works on vectors of n lanes, and there are at most n banks.
simd fn Forecast.add_walks<n>(edit self, walks: [Walk]) {
  var pitches: [Bank; n] = [0; n], stalls = [0; n], everywhere = [0]
  for padding in 0..n {
    pitches[padding] = remainder(@row_words + padding, @memory.banks)
  }

  for walk in walks {
    if walk.tracks.size > 1 {
      @uncharted.push(walk)
      @uncharted_words += words.count(walk, @memory.word_bytes)
      continue
    }

    for track in walk.tracks {
      if track.array is some(array) {
        pitch: Bank = remainder(array.layout.pitch_words(), @memory.banks)
        block.add_own_stalls<1>(edit everywhere, track, walk, [pitch], @memory)
      } else {
        block.add_own_stalls(edit stalls, track, walk, pitches, @memory)
      }
    }
  }

  for padding in 0..n { @by_padding[padding] = stalls[padding] + everywhere[0] }
}
