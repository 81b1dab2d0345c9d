// Divides a walk's steps by how many words they read.
//
// A window spills into another word at some steps and not at others. If the crowded steps keep
// every bank busy anyway, it's the others that decide the stalls, and they're best bounded by
// themselves.

import ./layout { Count, Memory }
import ./period
import ./totals
import ./walk { Track, Walk }

// Longer periods aren't worth dividing.
const max_period = 128

// A walk whose steps each read this many words, counting shared ones twice. That's none for a walk
// that has been left whole.
pub data Phase { walk: Walk, words: Int? }

// Returns walks that between them stall just as this one does, wherever its arrays are.
pub fn of(walk: Walk, memory: Memory) -> List<Phase> {
  if divide(walk, memory.word_bytes) is some(found)
      and found.any(phase => phase.words is some(words) and words > memory.banks) {
    return found
  }

  [Phase { walk, words: none }]
}

// Returns none if the steps all read as many words, or if that depends on the pass.
fn divide(walk: Walk, word_bytes: Count) -> List<Phase>? {
  var stride = 0
  for track in walk.tracks {
    if track.bytes.per_pass % word_bytes != 0 { return none }
    stride = stride.gcd(track.bytes.per_step)
  }

  repeat = period.of_stride(stride, word_bytes)
  if repeat > min(max_period, walk.steps) { return none }

  // Steps that read the very same words are counted as repeats of the first.
  var alike = Map<(List<Corner>, Count), (Size, Int)>()
  for first in 0..repeat {
    part = try walk.every_nth(repeat, first, times: 1)
    corners = part.tracks.map(track => corner_of(track, word_bytes))
    totals.add(edit alike.get_or_insert((corners, part.steps), (first, 0)).1, 1)
  }

  var found = List<Phase>()
  for (corners, _), (first, times) in alike {
    var words = 0
    for corner in corners { totals.add(edit words, corner.width, times: corner.height) }
    found.push(Phase { walk: try walk.every_nth(repeat, first, times), words })
  }

  if found.all(phase => phase.words == found[0].words) { none } else { found }
}

// The rows and words that a track reads in its first step.
data Corner { row: Int, word: Int, height: Int, width: Int }

fn corner_of(track: Track, word_bytes: Count) -> Corner {
  word = track.bytes.first / word_bytes
  width = (track.bytes.first + track.bytes.size).ceil_div(word_bytes) - word
  Corner { row: track.rows.first, word, height: track.rows.size, width }
}
