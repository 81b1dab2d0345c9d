// Chooses a start and a padding among the holes.

import ./alignment { Alignment, Choices, Padding, gap, round_up }
import ./bank_set { Bank }
import ./forecast { Forecast }
import ./holes { Holes }
import ./layout { BankCount, Layout, Memory, Shape }

pub data Placement { layout: Layout, hole_index: Size, stalls: Int }

// How many paddings a forecast has to cover. Padding by a whole rotation changes no word's bank,
// and a single row has nowhere to put any.
pub fn useful_paddings(shape: Shape, max_padding_words: Size, memory: Memory) -> BankCount {
  min(max_padding_words, if shape.rows > 1 { memory.banks - 1 } else { 0 }) + 1
}

// Returns the placement with the fewest stalls, then the least padding, then the lowest start. It's
// `unpadded` with one of the choices of start and padding.
pub fn best_placement(
  unpadded: Layout,
  choices: Choices,
  forecast: Forecast,
  vacant: Holes,
) -> Placement? {
  require unpadded.padding_words == 0
  proved require are_addressed(unpadded, vacant), are_for(choices, unpadded, forecast)
  spec least = choices.least_padding
  claim (result is none) == not has_room(unpadded, least, choices.alignment, vacant)
  claim if result is some(found) { found.is_allowed(unpadded, choices, forecast, vacant) }
  claim every padding in least..choices.most_padding + 1 {
    is_unbeaten(result, padding, unpadded, choices, forecast, vacant)
  }

  // Most arrays have no alignment, and get a copy of the search that's compiled knowing so.
  plain = Choices { alignment: 1, least_padding: 0, most_padding: forecast.paddings - 1 }
  if choices == plain { return best_of(unpadded, plain, forecast, vacant) }
  best_of(unpadded, choices, forecast, vacant)
}

inline fn best_of(
  unpadded: Layout,
  choices: Choices,
  forecast: Forecast,
  vacant: Holes,
) -> Placement? {
  require unpadded.padding_words == 0
  proved require are_addressed(unpadded, vacant), are_for(choices, unpadded, forecast)
  spec least = choices.least_padding
  claim (result is none) == not has_room(unpadded, least, choices.alignment, vacant)
  claim if result is some(found) { found.is_allowed(unpadded, choices, forecast, vacant) }
  claim every padding in least..choices.most_padding + 1 {
    is_unbeaten(result, padding, unpadded, choices, forecast, vacant)
  }

  // The most promising padding goes first, since it usually rules out all the others.
  (favorite, fewest) = most_promising(choices, forecast)
  var best = best_start(unpadded, favorite, choices, forecast, vacant)
  if best?.stalls == fewest { return best }

  var padding: Int = choices.least_padding
  while padding <= choices.most_padding {
    invariant least <= padding and (padding - least) % choices.alignment == 0
    invariant if best is some(kept) { kept.is_allowed(unpadded, choices, forecast, vacant) }
    invariant if best is some(kept) {
      kept.layout.padding_words == favorite or kept.layout.padding_words < padding
    }

    invariant if best is none {
      not has_room(
        unpadded,
        if padding == least { favorite } else { least },
        choices.alignment,
        vacant,
      )
    }

    invariant is_unbeaten(best, favorite, unpadded, choices, forecast, vacant)
    invariant every other in least..min(padding, choices.most_padding + 1) {
      is_unbeaten(best, other, unpadded, choices, forecast, vacant)
    }

    decreases choices.most_padding - padding

    if padding != favorite and beats(forecast.at_least(reduced(padding, forecast)), padding, best) {
      found = best_start(unpadded, padding, choices, forecast, vacant) else {
        // There's no room for this padding, and so there's none for a larger one.
        prove every other in padding..choices.most_padding + 1 {
          not has_room(unpadded, other, choices.alignment, vacant)
        }

        break
      }

      if beats(found.stalls, padding, best) {
        prove every other in least..choices.most_padding + 1 {
          if is_unbeaten(best, other, unpadded, choices, forecast, vacant) {
            is_unbeaten(found, other, unpadded, choices, forecast, vacant)
          }
        }

        best = found
      }
    }

    prove is_unbeaten(best, padding, unpadded, choices, forecast, vacant)
    padding += choices.alignment
  }

  best
}

// Returns the least of the paddings whose forecast has the lowest bound, and that bound.
inline fn most_promising(choices: Choices, forecast: Forecast) -> (Padding, Int) {
  proved require is_covered(choices.most_padding, forecast)
  spec banks = forecast.memory.banks
  claim choices.has_padding(result.0) and result.1 == forecast.at_least(result.0 % banks)
  claim every other in 0..choices.most_padding + 1 {
    if choices.has_padding(other) {
      result.1 + Int(other < result.0) <= forecast.at_least(other % banks)
    }
  }

  var favorite = choices.least_padding, fewest = forecast.at_least(reduced(favorite, forecast))
  var padding = favorite + choices.alignment
  while padding <= choices.most_padding {
    invariant favorite < padding and (padding - choices.least_padding) % choices.alignment == 0
    invariant every other in 0..padding {
      if choices.has_padding(other) {
        fewest + Int(other < favorite) <= forecast.at_least(other % banks)
      }
    }

    decreases choices.most_padding - padding

    here = forecast.at_least(reduced(padding, forecast))
    favorite = max(favorite, padding * Int(here < fewest))  // No branch.
    fewest = min(fewest, here)
    padding += choices.alignment
  }

  (favorite, fewest)
}

// The padding that a forecast has in place of this one. Without an alignment, that's itself.
inline fn reduced(padding: Padding, forecast: Forecast) -> Bank {
  proved require is_covered(padding, forecast)
  claim result == padding % forecast.memory.banks and result < forecast.paddings

  if padding < forecast.paddings { padding } else { padding % forecast.memory.banks }
}

// Returns the lowest of the starts with the fewest stalls, or none if no hole is large enough.
inline fn best_start(
  unpadded: Layout,
  padding: Padding,
  choices: Choices,
  forecast: Forecast,
  vacant: Holes,
) -> Placement? {
  proved require are_addressed(unpadded, vacant), are_for(choices, unpadded, forecast)
  proved require choices.has_padding(padding)
  claim if result is some(found) {
    found.is_allowed(unpadded, choices, forecast, vacant) and found.layout.padding_words == padding
  }

  claim (result is none) == not has_room(unpadded, padding, choices.alignment, vacant)
  claim is_unbeaten(result, padding, unpadded, choices, forecast, vacant)

  size = try layout.padded_words(unpadded.shape.rows, unpadded.row_words, padding)
  (step, banks) = (choices.alignment, forecast.memory.banks)
  first_fit = try vacant.list.find_where(hole => {
    hole.end - hole.start >= size and hole.end - round_up(hole.start, step) >= size
  })

  by_start = forecast.by_start(reduced(padding, forecast))
  (cycle, banks_per_step) =
    (alignment.cycle(step, banks), if step < banks { step } else { step % banks })
  var best_hole = first_fit, best_word = round_up(vacant.list[first_fit].start, step)
  var stalls = by_start.starting_in(best_word % banks)
  for hole_index in first_fit..vacant.list.size {
    invariant vacant.list[best_hole].start <= best_word <= vacant.list[best_hole].end - size

    // The best start so far is aligned, and none in an earlier hole beats it.
    invariant best_word % step == 0 and stalls == by_start.stalls(best_word % banks)
    invariant every index in 0..hole_index {
      every start in vacant.list[index].start..vacant.list[index].end - size + 1 {
        start % step != 0 or stalls + Int(start < best_word) <= by_start.stalls(start % banks)
      }
    }

    // The starts that are still to be tried are no lower than the best.
    invariant every index in hole_index..vacant.list.size {
      every start in vacant.list[index].start..vacant.list[index].end {
        start % step != 0 or best_word <= start
      }
    }

    if stalls == by_start.at_least { break }

    // A start that's a whole cycle further into the hole is in a bank that's been tried.
    hole = vacant.list[hole_index]
    first = round_up(hole.start, step)
    var word = first, bank = first % banks
    while word < min(hole.end - size + 1, first + cycle) {
      invariant first <= word and word % step == 0 and bank == word % banks
      invariant first_fit <= best_hole <= hole_index and best_word <= word
      invariant vacant.list[best_hole].start <= best_word <= vacant.list[best_hole].end - size
      invariant best_word % step == 0 and stalls == by_start.stalls(best_word % banks)
      invariant every index in 0..hole_index {
        every start in vacant.list[index].start..vacant.list[index].end - size + 1 {
          start % step != 0 or stalls + Int(start < best_word) <= by_start.stalls(start % banks)
        }
      }

      invariant every start in hole.start..word {
        start % step != 0 or stalls + Int(start < best_word) <= by_start.stalls(start % banks)
      }

      decreases hole.end - word

      here = by_start.starting_in(bank)
      if here < stalls { (best_hole, best_word, stalls) = (hole_index, word, here) }
      if here == by_start.at_least { break }
      word += step
      bank += banks_per_step
      if bank >= banks { bank -= banks }
    }

    prove every start in hole.start..hole.end - size + 1 {
      start % step != 0 or stalls + Int(start < best_word) <= by_start.stalls(start % banks)
    } by {
      if start % step == 0 { alignment.one_cycle_is_enough(start, first, step, banks) }
    }
  }

  placed = Layout { ..unpadded, start_word: best_word, padding_words: padding }
  Placement { layout: placed, hole_index: best_hole, stalls }
}

// Whether the bytes of the array and of the holes all have addresses.
pub spec fn are_addressed(unpadded: Layout, vacant: Holes) -> Bool {
  unpadded.start_word == 0
    and unpadded.shape.rows * unpadded.row_words * unpadded.word_bytes <= 1 << 56
    and every hole in vacant.list { hole.end * unpadded.word_bytes <= 1 << 56 }
}

// Whether a forecast has the paddings up to this one, but for whole rotations.
pub spec fn is_covered(padding: Int, forecast: Forecast) -> Bool {
  min(padding, forecast.memory.banks - 1) < forecast.paddings
}

// Whether the choices are all forecast, and give a single row no padding.
pub spec fn are_for(choices: Choices, unpadded: Layout, forecast: Forecast) -> Bool {
  is_covered(choices.most_padding, forecast)
    and (unpadded.shape.rows > 1 or choices.most_padding == 0)
}

pub spec fn words_with(unpadded: Layout, padding: Int) -> Int {
  unpadded.shape.rows * unpadded.row_words + (unpadded.shape.rows - 1) * padding
}

pub spec fn has_room(unpadded: Layout, padding: Int, step: Alignment, vacant: Holes) -> Bool {
  any hole in vacant.list {
    hole.end - hole.start - gap(hole.start, step) >= words_with(unpadded, padding)
  }
}

// Whether `best` is at least as good as every aligned start that fits with this padding, if that's
// one of the choices.
pub spec fn is_unbeaten(
  best: Placement?,
  padding: Int,
  unpadded: Layout,
  choices: Choices,
  forecast: Forecast,
  vacant: Holes,
) -> Bool {
  require is_covered(choices.most_padding, forecast)

  banks = forecast.memory.banks
  not choices.has_padding(padding) or every hole in vacant.list {
    every start in hole.start..hole.end - words_with(unpadded, padding) + 1 {
      start % choices.alignment != 0
        or (best is some(kept)
          and kept.is_no_worse(forecast.stalls(padding % banks, start % banks), padding, start))
    }
  }
}

pub spec fn Placement.is_no_worse(self, stalls: Int, padding: Int, start: Int) -> Bool {
  if @stalls != stalls { return @stalls < stalls }
  if @layout.padding_words != padding { return @layout.padding_words < padding }
  @layout.start_word <= start
}

// Whether this is the array that was asked for, inside its hole and with the forecast's stalls.
pub spec fn Placement.is_allowed(
  self,
  unpadded: Layout,
  choices: Choices,
  forecast: Forecast,
  vacant: Holes,
) -> Bool {
  require is_covered(choices.most_padding, forecast)

  @layout.shape == unpadded.shape
    and @layout.word_bytes == unpadded.word_bytes
    and @layout.row_words == unpadded.row_words
    and choices.has_padding(@layout.padding_words)
    and @layout.start_word % choices.alignment == 0
    and @stalls == forecast.stalls_of(@layout)
    and @hole_index < vacant.list.size
    and vacant.list[@hole_index].start <= @layout.start_word
    and @layout.end() <= vacant.list[@hole_index].end
}

fn beats(stalls: Int, padding: Int, best: Placement?) -> Bool {
  rival = best else return true
  stalls < rival.stalls or (stalls == rival.stalls and padding < rival.layout.padding_words)
}
