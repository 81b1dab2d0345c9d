import random
import ./busy_banks { Pitches }
import ./layout { Memory, Shape }
import ./model
import ./patterns { Limits }
import ./samples { Workload }
import ./sweep { Read, Sweep }
import ./walk { check }

const always_split = Limits { max_waiting: 0, few_patterns: 0, max_counts: 0 }

test "the busy slots are those from stepping, and are within every bound on the way" (seed: u64) {
  var rng = random.new(seed)
  var Workload { memory, layouts: own, sweeps } = samples.workload(edit rng)
  shapes = own.map(each => each.shape)

  anchor: Position? = if rng.below(2) == 0 { rng.below(own.size) } else { none }
  if anchor is some(at) { own[at].start_word -= own[at].start_word % memory.banks }

  expected = sweeps
    .flat_map(sweep => model.words_by_step(sweep, own, memory))
    .sum(words => { Set.of(words.map(word => word % memory.banks)).size })

  var pitches: Pitches = [none; max_arrays]
  for position, each in own { pitches[position] = each.pitch_words() % memory.banks }

  // These leave each array as few banks as they can, while keeping the one that it starts in.
  var spacings: Spacings = [1; max_arrays]
  for position, each in own { spacings[position] = each.start_word.gcd(memory.banks) }

  // These split every step, the later steps, those with few parts, and none.
  limits = each(
    always_split,
    Limits { ..always_split, max_waiting: 4, few_patterns: 3 },
    Limits { few_patterns: 3, patterns_per_part: 1 },
    Limits {},
  )

  slots = Slots(Histograms(check(sweeps, shapes, _ => true), pitches, anchor, memory, limits))
  var busy = slots.busy, idle = copy slots.idle
  for position, each in own {
    bank = each.start_word % memory.banks
    outlook = slots.outlook(position, idle)
    busy += outlook.filled[bank]
    expect busy + slots.most_filled(position + 1, outlook.passed_on, spacings) >= expected
    idle = slots.left_idle(position, idle, outlook, bank)
  }

  expect busy == expected and busy <= slots.most_busy
}

test "the counts are exact even if the parts of a split step don't fit an Int" {
  memory = Memory { words: 64, banks: 64, word_bytes: 1 }
  shapes = List.filled(4, Shape { rows: 1, columns: 8, element_bytes: 1 })
  steps = (1 << 56) - 1
  sweep = Sweep { reads: List.filled_by(4, position => Read { position, width: 8 }), steps }
  histograms =
    Histograms(check([sweep], shapes, _ => true), [8, 8, 8, 8], anchor: 0, memory, always_split)
  slots = Slots(histograms)
  expect slots.busy == 8 * steps
  expect slots.most_filled(0, slots.idle, [1, 1, 64, 60]) == (8 + 0 + 4) * steps
}
