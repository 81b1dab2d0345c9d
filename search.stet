// Chooses a start and a padding among the holes.

import ./bank_set { Bank }
import ./forecast { Forecast }
import ./holes { Holes }
import ./layout { BankCount, Layout, Memory, Shape }

pub data Placement { layout: Layout, hole_index: Size, stalls: Int }

// How many paddings there are to choose from. Padding by a whole rotation changes no word's bank,
// and a single row has nowhere to put any.
pub fn useful_paddings(shape: Shape, max_padding_words: Size, memory: Memory) -> BankCount {
  min(max_padding_words, if shape.rows > 1 { memory.banks - 1 } else { 0 }) + 1
}

// Returns the placement with the fewest stalls, then the least padding, then the lowest start. It's
// `unpadded` with another start and one of the forecast's paddings.
pub fn best_placement(unpadded: Layout, forecast: Forecast, vacant: Holes) -> Placement? {
  require unpadded.padding_words == 0
  proved require are_addressed(unpadded, vacant)
  claim (result is none) == not has_room(unpadded, 0, vacant)
  claim if result is some(found) { found.is_allowed(unpadded, forecast, vacant) }
  claim every padding in 0..forecast.paddings {
    is_unbeaten(result, padding, unpadded, forecast, vacant)
  }

  // The most promising padding goes first, since it usually rules out all the others.
  var favorite: Bank = 0, fewest = forecast.at_least(0)
  for padding in 1..forecast.paddings {
    invariant favorite < padding and fewest == forecast.at_least(favorite)
    invariant every other in 0..padding {
      fewest + Int(other < favorite) <= forecast.at_least(other)
    }

    favorite = max(favorite, padding * Int(forecast.at_least(padding) < fewest))  // No branch.
    fewest = min(fewest, forecast.at_least(padding))
  }

  var best = best_start(unpadded, favorite, forecast, vacant)
  if best?.stalls == fewest { return best }

  for padding in 0..forecast.paddings {
    invariant if best is some(kept) { kept.is_allowed(unpadded, forecast, vacant) }
    invariant if best is some(kept) {
      kept.layout.padding_words == favorite or kept.layout.padding_words < padding
    }

    invariant is_unbeaten(best, favorite, unpadded, forecast, vacant)
    invariant every other in 0..padding { is_unbeaten(best, other, unpadded, forecast, vacant) }

    if padding == favorite or not beats(forecast.at_least(padding), padding, best) {
      prove is_unbeaten(best, padding, unpadded, forecast, vacant)
      continue
    }

    found = best_start(unpadded, padding, forecast, vacant) else {
      // There's no room for this padding, and so there's none for a larger one.
      prove every other in padding..forecast.paddings { not has_room(unpadded, other, vacant) }
      break
    }

    if beats(found.stalls, padding, best) {
      prove every other in 0..forecast.paddings {
        if is_unbeaten(best, other, unpadded, forecast, vacant) {
          is_unbeaten(found, other, unpadded, forecast, vacant)
        }
      }

      best = found
    }

    prove is_unbeaten(best, padding, unpadded, forecast, vacant)
  }

  best
}

// Returns the lowest of the starts with the fewest stalls, or none if no hole is large enough.
inline fn best_start(
  unpadded: Layout,
  padding: Bank,
  forecast: Forecast,
  vacant: Holes,
) -> Placement? {
  require padding < forecast.paddings
  proved require are_addressed(unpadded, vacant)
  claim if result is some(found) {
    found.is_allowed(unpadded, forecast, vacant) and found.layout.padding_words == padding
  }

  claim (result is none) == not has_room(unpadded, padding, vacant)
  claim is_unbeaten(result, padding, unpadded, forecast, vacant)

  proof has_valid_layouts(unpadded, padding)
  padded = Layout { ..unpadded, padding_words: padding }
  size = padded.words()
  prove size == words_with(unpadded, padding)
  banks = forecast.memory.banks
  first_fit = try vacant.list.find_where(hole => hole.end - hole.start >= size)
  by_start = forecast.by_start(padding)
  var best_hole = first_fit, best_word = vacant.list[first_fit].start
  var stalls = by_start.starting_in(best_word % banks)
  for hole_index in first_fit..vacant.list.size {
    invariant first_fit <= best_hole <= hole_index and best_hole < vacant.list.size
    invariant vacant.list[best_hole].start <= best_word <= vacant.list[best_hole].end - size
    invariant stalls == by_start.stalls(best_word % banks)
    invariant every index in 0..hole_index {
      every start in vacant.list[index].start..vacant.list[index].end - size + 1 {
        stalls + Int(start < best_word) <= by_start.stalls(start % banks)
      }
    }

    if stalls == by_start.at_least { break }

    // A start that's a whole rotation further into the hole is in a bank that's been tried.
    hole = vacant.list[hole_index]
    var bank = hole.start % banks
    for word in hole.start..min(hole.end - size + 1, hole.start + banks) {
      invariant bank == word % banks
      invariant first_fit <= best_hole <= hole_index and best_word <= word
      invariant vacant.list[best_hole].start <= best_word <= vacant.list[best_hole].end - size
      invariant stalls == by_start.stalls(best_word % banks)
      invariant every index in 0..hole_index {
        every start in vacant.list[index].start..vacant.list[index].end - size + 1 {
          stalls + Int(start < best_word) <= by_start.stalls(start % banks)
        }
      }

      invariant every start in hole.start..word {
        stalls + Int(start < best_word) <= by_start.stalls(start % banks)
      }

      here = by_start.starting_in(bank)
      if here < stalls { (best_hole, best_word, stalls) = (hole_index, word, here) }
      if here == by_start.at_least { break }
      bank = if bank + 1 < banks { bank + 1 } else { 0 }
    }

    prove every start in hole.start..hole.end - size + 1 {
      stalls + Int(start < best_word) <= by_start.stalls(start % banks)
    } by {
      spec tried = hole.start + (start - hole.start) % banks
      prove tried % banks == start % banks and hole.start <= tried <= start
    }
  }

  prove best_word * unpadded.word_bytes
    <= vacant.list[best_hole].end * unpadded.word_bytes
    <= 1 << 56
  Placement { layout: Layout { ..padded, start_word: best_word }, hole_index: best_hole, stalls }
}

// Whether the bytes of the array and of the holes all have addresses.
pub spec fn are_addressed(unpadded: Layout, vacant: Holes) -> Bool {
  unpadded.start_word == 0
    and unpadded.shape.rows * unpadded.row_words * unpadded.word_bytes <= 1 << 56
    and every hole in vacant.list { hole.end * unpadded.word_bytes <= 1 << 56 }
}

// A padded array may not fit the memory, but its size still fits an Int.
proof fn has_valid_layouts(unpadded: Layout, padding: Bank) {
  require unpadded.shape.rows * unpadded.row_words * unpadded.word_bytes <= 1 << 56
  claim unpadded.shape.rows * (unpadded.row_words + padding) * unpadded.word_bytes <= 1 << 62
}

pub spec fn words_with(unpadded: Layout, padding: Int) -> Int {
  unpadded.shape.rows * unpadded.row_words + (unpadded.shape.rows - 1) * padding
}

pub spec fn has_room(unpadded: Layout, padding: Int, vacant: Holes) -> Bool {
  any hole in vacant.list { hole.end - hole.start >= words_with(unpadded, padding) }
}

// Whether `best` is at least as good as every start that fits with this padding.
pub spec fn is_unbeaten(
  best: Placement?,
  padding: Int,
  unpadded: Layout,
  forecast: Forecast,
  vacant: Holes,
) -> Bool {
  require 0 <= padding < forecast.paddings

  every hole in vacant.list {
    every start in hole.start..hole.end - words_with(unpadded, padding) + 1 {
      best is some(kept)
        and kept.is_no_worse(
          forecast.stalls(padding, start % forecast.memory.banks),
          padding,
          start,
        )
    }
  }
}

pub spec fn Placement.is_no_worse(self, stalls: Int, padding: Int, start: Int) -> Bool {
  if @stalls != stalls { return @stalls < stalls }
  if @layout.padding_words != padding { return @layout.padding_words < padding }
  @layout.start_word <= start
}

// Whether this is the array that was asked for, inside its hole and with the forecast's stalls.
pub spec fn Placement.is_allowed(
  self,
  unpadded: Layout,
  forecast: Forecast,
  vacant: Holes,
) -> Bool {
  @layout
      == Layout { ..unpadded, start_word: @layout.start_word, padding_words: @layout.padding_words }
    and @layout.padding_words < forecast.paddings
    and @stalls
      == forecast.stalls(@layout.padding_words, @layout.start_word % forecast.memory.banks)
    and @hole_index < vacant.list.size
    and vacant.list[@hole_index].start <= @layout.start_word
    and @layout.end() <= vacant.list[@hole_index].end
}

fn beats(stalls: Int, padding: Int, best: Placement?) -> Bool {
  rival = best else return true
  stalls < rival.stalls or (stalls == rival.stalls and padding < rival.layout.padding_words)
}
