// Checks the answers, times and memory of the hardest requests that have to be quick. Each argument
// is the name of one, or `reorder` to try those after it in every order of their lists.
// `unrepeating` draws requests that read rows and columns together, and `stages` draws some like
// the others. It stops at the first that's wrong, too slow or too large.

import random { Rng }
import unix { Process }
import ../../scratchpad { Allocation, Memory, NewArray, Refusal, Shape }
import ./request { Request }

const max_megabytes = 100

type Miss = wrong_answer | too_slow | too_large

// README.md describes each of these.
type HardRequest =
  | row_and_column
  | three_rows_and_columns
  | transposes
  | tight_transposes
  | convolution
  | windows_beside_existing
  | unlike_windows
  | one_aligned

data Case {
  request: Request,
  starts: List<Size>,
  paddings: List<Size>,
  stalls: Int,
  limit: Duration = 10s,
}

fn plane(rows: Int, columns: Int, element_bytes: Int, allowance: Size) -> NewArray {
  NewArray { shape: Shape { rows, columns, element_bytes }, max_padding_words: allowance }
}

fn case_of(hard: HardRequest) -> Case {
  wide = Memory { words: 4_000_000, banks: 64, word_bytes: 64 }
  usual = Memory { ..wide, banks: 32, word_bytes: 16 }
  many_banks = Memory { ..usual, banks: 64 }
  square = plane(1080, 1080, 1, allowance: 31)
  frame = plane(1080, 1920, 1, allowance: 31)
  match hard {
    :row_and_column => Case {
      request: request.rows_and_columns(wide, plane(3000, 4000, 1, allowance: 0), count: 1),
      starts: [0, 189_005, 564_008, 1_128_055],
      paddings: [0, 0, 0, 0],
      stalls: 3_855_739,
    }
    :three_rows_and_columns => Case {
      request: request.rows_and_columns(wide, plane(3000, 4000, 1, allowance: 0), count: 3),
      starts: [0, 189_012, 564_016, 1_128_067],
      paddings: [0, 0, 0, 0],
      stalls: 15_071_136,
      limit: 60s,
    }
    :transposes => Case {
      request: request.transposes(usual, square),
      starts: [0, 77_756, 155_512, 233_268],
      paddings: [4, 4, 4, 4],
      stalls: 72_704,
    }
    :tight_transposes => Case {
      request: request.transposes(Memory { ..usual, words: 305_000 }, square),
      starts: [0, 74_544, 149_063, 226_819],
      paddings: [1, 1, 4, 4],
      stalls: 72_730,
    }
    :convolution => Case {
      request: request.convolution(usual, frame, plane(3, 3, 2, allowance: 31)),
      starts: [0, 129_602, 259_204, 388_807],
      paddings: [0, 0, 0, 1],
      stalls: 1_934_424,
    }
    :windows_beside_existing => Case {
      request: request.windows_beside_existing(
        Memory { ..many_banks, words: 40_000_000 },
        plane(1080, 1920, 4, allowance: 15),
        side: 7,
      ),
      starts: [518_400, 1_046_526, 1_574_686, 2_102_816],
      paddings: [9, 9, 9, 9],
      stalls: 55_845_696,
    }
    :unlike_windows => Case {
      request: request.windows(usual, frame, sides: [3, 9, 9, 7]),
      starts: [0, 130_679, 261_387, 392_081],
      paddings: [1, 1, 1, 1],
      stalls: 20_410_880,
    }
    :one_aligned => Case {
      request: request.last_aligned(
        many_banks,
        plane(1080, 1920, 4, allowance: 63),
        count: 3,
        alignment: 2,
      ),
      starts: [0, 520_558, 1_041_116, 1_561_674],
      paddings: [2, 2, 2, 2],
      stalls: 0,
    }
  }
}

// Answers a request, and prints how long that took, and the program's peak memory so far. The time
// is the processor's, so that other jobs don't add to it.
fn measure(name: Str, asked: Request, limit: Duration) -> Allocation {
  (before, _) = usage()
  found = asked.answer()
  (after, megabytes) = usage()
  Console.print("{(after - before).ms()} ms, {megabytes} MB: {name}, {found.stalls} stalls")
  _ = Stdout.flush()
  if megabytes >= max_megabytes { fail Miss.too_large }
  if after - before >= limit { fail Miss.too_slow }
  found
}

fn usage() -> (Duration, Int) {
  :ok(user, system, peak) = Process.resource_usage() else panic("the usage can't be read")
  (Duration.from_ms((user + system) / 1000), peak.ceil_div(1_000_000))
}

fn check(hard: HardRequest) {
  case = case_of(hard)
  found = measure(hard.name, case.request, case.limit)
  is_right = found.stalls == case.stalls
    and found.arrays.map(array => array.layout.start_word) == case.starts
    and found.arrays.map(array => array.layout.padding_words) == case.paddings
  if not is_right { fail Miss.wrong_answer }
}

// The order breaks ties, so it may change the layouts, but never the stalls.
fn check_every_order(hard: HardRequest) {
  case = case_of(hard)
  for code in 0..4 * 4 * 4 * 4 {
    order = List.filled_by(4, at => code / 4.pow(3 - at) % 4)
    if Set.of(order).size < 4 { continue }
    found = measure("{hard.name} in the order {order}", case.request.in_order(order), case.limit)
    if found.stalls != case.stalls { fail Miss.wrong_answer }
  }
}

// The slowest takes 5 s. The limit leaves room for a slower machine.
fn check_drawn(count: Int, draw: fn(edit Rng) -> Request fails Refusal) {
  var rng = random.new(1)
  for index in 0..count { _ = measure("draw {index}", draw(edit rng), 20s) }
}

fn main() {
  var reorders = false
  for arg in Env.args() {
    if arg == "reorder" {
      reorders = true
    } else if arg == "unrepeating" {
      check_drawn(12, (edit rng) => request.drawn_unrepeating(edit rng))
    } else if arg == "stages" {
      check_drawn(50, (edit rng) => request.drawn_stage(edit rng))
    } else {
      hard = HardRequest.from_name(arg) else panic("no hard request has that name")
      if reorders { check_every_order(hard) } else { check(hard) }
    }
  }
}
