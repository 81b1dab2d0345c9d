import random { Rng }
import ./array { Array }
import ./layout { Layout, Shape }
import ./model
import ./samples
import ./sweep { Read, Sweep }
import ./walk { check }

// A sweep of one read or two, which is the kind that's charted.
fn short_sweep(edit rng: Rng, long: Sweep) -> Sweep {
  Sweep { ..long, reads: rng.sample(long.reads, min(long.reads.size, 1 + Int(rng.below(6) > 0))) }
}

test "the forecast is the count from stepping through the sweeps" (seed: u64) {
  var rng = random.new(seed)
  for _ in 0..8 {
    memory = samples.memory(edit rng, 1 << 20)
    own = samples.layout(edit rng, samples.shape(edit rng, 40), memory.word_bytes, 0)
    other = samples.layout(edit rng, samples.shape(edit rng, 40), memory.word_bytes, 100_000)
    sweeps = List.filled_by(1 + rng.below(2), _ => {
      long = samples.sweep(edit rng, own.shape, [Array(0, 0, other, 0)], 20)
      short_sweep(edit rng, long)
    })

    padding = own.padding_words % memory.banks
    forecast = Forecast(check(sweeps, [own.shape], _ => true), own.row_words, padding + 1, memory)
    stalls = forecast.by_start(padding)
    expect stalls.starting_in(own.start_word % memory.banks) == model.stalls(sweeps, [own], memory)
    for bank in 0..memory.banks {
      expect stalls.starting_in(bank) >= stalls.at_least >= forecast.at_least(padding)
    }
  }
}

// Checks every start, at one padding, against the counts that an uncharted walk would get.
fn compare_with_tally(walks: [Walk], row_words: Size, padding: Size, memory: Memory) {
  forecast = Forecast(walks, row_words, memory.banks, memory)
  stalls = forecast.by_start(padding)
  words_read = walks.sum(each => words.count(each, memory.word_bytes))
  pitch: Bank = (row_words + padding) % memory.banks
  busy = busy_banks.count(walks, [pitch; max_arrays], moved: 0, memory)
  for bank in 0..memory.banks {
    expect stalls.starting_in(bank) == words_read - busy.starting_in(bank)
    expect stalls.starting_in(bank) >= stalls.at_least >= forecast.at_least(padding)
  }
}

test "long sweeps of two blocks are forecast as they're tallied" (seed: u64) {
  var rng = random.new(seed)
  for _ in 0..8 {
    memory = samples.power_of_two_memory(edit rng)
    arrays = List.filled_by(3, id => {
      shape = samples.shape(edit rng, 200)
      Array(0, id, samples.layout(edit rng, shape, memory.word_bytes, id << 20), 0)
    })

    own = arrays[0].layout
    sweeps =
      List.filled_by(2, _ => samples.straight_pair(edit rng, own.shape, arrays[1..], 100, 100))
    walks = check(sweeps, [own.shape], _ => true)
    compare_with_tally(walks, own.row_words, rng.below(memory.banks), memory)
  }
}

test "a straight pair is forecast as stepping says, for each size of word" (seed: u64) {
  var rng = random.new(seed)
  for word_shift in 0..=6 {
    memory = Memory { ..samples.power_of_two_memory(edit rng), word_bytes: 1 << word_shift }
    arrays = List.filled_by(3, id => {
      shape = samples.shape(edit rng, 300)
      Array(0, id, samples.layout(edit rng, shape, memory.word_bytes, id << 20), 0)
    })

    // Up to 150 turns go more than twice through the places in the widest word.
    own = arrays[0].layout
    (steps, passes) = rng.choice([(150, 4), (4, 150), (24, 24)]) else panic("there are three")
    sweep = samples.straight_pair(edit rng, own.shape, arrays[1..], steps, passes)
    forecast = Forecast(check([sweep], [own.shape], _ => true), own.row_words, memory.banks, memory)
    stalls = forecast.by_start(own.padding_words % memory.banks)
    expect stalls.starting_in(own.start_word % memory.banks)
      == sweep.repeats * model.stalls([Sweep { ..sweep, repeats: 1 }], [own], memory)
  }
}

test "counts are exact on both sides of 32 bits" {
  (steps, passes, repeats) = each(
    ((1 << 31) - 1, 1, 1),
    (1, (1 << 31) - 1, 1),
    (1, 1, (1 << 31) - 1),
    (1, 1, 1 << 31),
    (1 << 30, 1, 1),
    (1, 1 << 30, 1),
    (1, 1, 1 << 30),
    (1 << 15, 1 << 15, 1),
  )

  memory = Memory { words: 100, banks: 4, word_bytes: 4 }
  shape = Shape { rows: 1, columns: 4, element_bytes: 4 }
  other =
    Array(0, 0, Layout { shape, word_bytes: 4, start_word: 0, row_words: 4, padding_words: 0 }, 0)
  access = Read { width: each(1, 2, 4) }
  heavy = Sweep { reads: [access, access.in_array(other)], steps, passes, repeats }
  compare_with_tally(check([heavy, heavy, heavy], [shape], _ => true), 4, 0, memory)
}
