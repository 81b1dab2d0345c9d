// Chooses a start and a padding among the holes.

import ./forecast { Forecast }
import ./holes { Hole }
import ./layout { Layout, Memory }
import ./walk { Walk }

pub data Placement { layout: Layout, hole_index: Size, stalls: Int }

// Returns the placement with the fewest stalls, then the least padding, then the lowest start. It's
// `unpadded` with another start and padding.
pub fn best_placement(
  unpadded: Layout,
  max_padding_words: Size,
  walks: [Walk],
  vacant: [Hole],
  memory: Memory,
) -> Placement? {
  require unpadded.padding_words == 0
  claim (result is none)
    == vacant.all(hole => hole.end - hole.start < unpadded.shape.rows * unpadded.row_words)
  claim if result is some(found) { found.is_allowed(unpadded, max_padding_words, vacant) }

  // Padding by a whole rotation changes no word's bank, and a single row has nowhere to put any.
  useful_padding = if unpadded.shape.rows > 1 { memory.banks - 1 } else { 0 }
  paddings = min(max_padding_words, useful_padding) + 1

  // The most promising padding goes first, since it usually rules out all the others.
  forecast = Forecast(walks, unpadded.row_words, paddings, memory)
  var favorite: Size = 0, fewest = forecast.at_least(0)
  for padding in 1..paddings {
    favorite = max(favorite, padding * Int(forecast.at_least(padding) < fewest))  // No branch.
    fewest = min(fewest, forecast.at_least(padding))
  }

  var best = best_start(Layout { ..unpadded, padding_words: favorite }, forecast, vacant, memory)
  if best?.stalls == fewest { return best }

  for padding in 0..paddings {
    invariant if best is some(kept) { kept.is_allowed(unpadded, max_padding_words, vacant) }
    invariant if best is none and (padding > 0 or favorite == 0) {
      vacant.all(hole => hole.end - hole.start < unpadded.shape.rows * unpadded.row_words)
    }

    if padding == favorite or not beats(forecast.at_least(padding), padding, best) { continue }

    padded = Layout { ..unpadded, padding_words: padding }
    found = best_start(padded, forecast, vacant, memory) else break
    if beats(found.stalls, padding, best) { best = found }
  }

  best
}

// Returns the lowest of the starts with the fewest stalls, or none if no hole is large enough.
fn best_start(padded: Layout, forecast: Forecast, vacant: [Hole], memory: Memory) -> Placement? {
  claim if result is none and padded.padding_words == 0 {
    vacant.all(hole => hole.end - hole.start < padded.shape.rows * padded.row_words)
  }

  claim if result is some(found) { found.is_allowed(padded, padded.padding_words, vacant) }

  size = padded.words()
  first_fit = try vacant.find_where(hole => hole.end - hole.start >= size)
  by_start = forecast.by_start(padded.padding_words)
  var best_hole = first_fit, best_word = vacant[first_fit].start
  var stalls = by_start.starting_in(best_word % memory.banks)
  for hole_index in first_fit..vacant.size {
    if stalls == by_start.at_least { break }

    // A start that's a whole rotation further into the hole is in a bank that's been tried.
    hole = vacant[hole_index]
    var bank = hole.start % memory.banks
    for word in hole.start..min(hole.end - size + 1, hole.start + memory.banks) {
      here = by_start.starting_in(bank)
      if here < stalls { (best_hole, best_word, stalls) = (hole_index, word, here) }
      if here == by_start.at_least { break }
      bank = if bank + 1 < memory.banks { bank + 1 } else { 0 }
    }
  }

  Placement { layout: Layout { ..padded, start_word: best_word }, hole_index: best_hole, stalls }
}

// Whether this is the array that was asked for, within its allowance and inside its hole.
pub spec fn Placement.is_allowed(
  self,
  unpadded: Layout,
  max_padding_words: Int,
  vacant: [Hole],
) -> Bool {
  @layout
      == Layout { ..unpadded, start_word: @layout.start_word, padding_words: @layout.padding_words }
    and @layout.padding_words <= max_padding_words
    and @hole_index < vacant.size
    and vacant[@hole_index].start <= @layout.start_word
    and @layout.end() <= vacant[@hole_index].end
}

fn beats(stalls: Int, padding: Int, best: Placement?) -> Bool {
  rival = best else return true
  stalls < rival.stalls or (stalls == rival.stalls and padding < rival.layout.padding_words)
}
