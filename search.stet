// Chooses a start and a padding among the holes.
//
// In one step, the first word in each bank is free and every other word stalls. So the stalls are
// the words that are read less the banks that are busy, and only the latter depend on the
// placement.

import ./busy_banks
import ./holes { Hole }
import ./layout { Layout, Memory }
import ./walk { Walk }
import ./words

pub data Placement { layout: Layout, hole_index: Size, stalls: Int }

// Returns the placement with the fewest stalls, then the least padding, then the lowest start. It's
// `unpadded` with another start and padding.
pub fn best_placement(
  unpadded: Layout,
  max_padding_words: Size,
  walks: [Walk],
  vacant: [Hole],
  memory: Memory,
) -> Placement? {
  require unpadded.padding_words == 0
  claim (result is none)
    == vacant.all(hole => hole.end - hole.start < unpadded.shape.rows * unpadded.row_words)
  claim if result is some(found) { found.is_allowed(unpadded, max_padding_words, vacant) }

  words_read = walks.sum(each => words.count(each, memory.word_bytes))

  // Padding by a whole rotation changes no word's bank, and a single row has nowhere to put any.
  useful_padding = if unpadded.shape.rows > 1 { memory.banks - 1 } else { 0 }

  // Candidates come in order of preference, so only fewer stalls can displace an earlier one.
  var best: Placement? = none
  for padding_words in 0..min(max_padding_words, useful_padding) + 1 {
    invariant (best is none) == (padding_words == 0)

    padded = Layout { ..unpadded, padding_words }
    size = padded.words()
    first_fit = vacant.find_where(hole => hole.end - hole.start >= size) else break

    busy = busy_banks.count(walks, padded.pitch_words(), memory)
    fewest = words_read - busy.most(memory.banks)
    for hole_index in first_fit..vacant.size {
      invariant best is not none or hole_index == first_fit

      if not beats(fewest, best) { break }

      // A start that's a whole rotation further into the hole is in a bank that's been tried.
      hole = vacant[hole_index]
      for start_word in hole.start..min(hole.end - size + 1, hole.start + memory.banks) {
        stalls = words_read - busy.starting_in(start_word % memory.banks)
        if beats(stalls, best) {
          best = Placement { layout: Layout { ..padded, start_word }, hole_index, stalls }
        }
      }
    }

    if not beats(0, best) { break }
  }

  best
}

// Whether this is the array that was asked for, within its allowance and inside its hole.
pub spec fn Placement.is_allowed(
  self,
  unpadded: Layout,
  max_padding_words: Int,
  vacant: [Hole],
) -> Bool {
  @layout
      == Layout { ..unpadded, start_word: @layout.start_word, padding_words: @layout.padding_words }
    and @layout.padding_words <= max_padding_words
    and @hole_index < vacant.size
    and vacant[@hole_index].start <= @layout.start_word
    and @layout.end() <= vacant[@hole_index].end
}

fn beats(stalls: Int, best: Placement?) -> Bool {
  if best is some(placement) { stalls < placement.stalls } else { true }
}
