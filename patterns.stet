// Sorts a request's steps by the pattern of banks that the new arrays read. Each pattern has a
// histogram, which counts its idle slots in each bank. A slot is one bank in one step.
//
// There may be millions of patterns, so once there are many, a step is split into simple ones, in
// which each array reads one bank or none. Those are few, however long the sweeps are. Reading
// three banks leaves the same slots idle as three steps that read one each, less two that read
// none. That holds wherever the arrays start, so the histograms still add up to the exact counts.
//
// A count in a histogram may then be negative, or larger than an Int. But the totals that they add
// up to do fit one, so all arithmetic on histograms wraps, modulo 2^64.

import ./bank_set { Bank, BankSet, distance, is_of, rotated, trimmed }
import ./busy_banks { Pitches, Step }
import ./layout { BankCount, Count, Memory, max_banks }
import ./totals
import ./walk { Position, Walk, max_arrays }

// The banks that each new array reads in one step, if it starts in bank 0.
pub type Pattern = [BankSet; max_arrays]

pub const no_reads: Pattern = [0; max_arrays]

pub spec fn are_of(pattern: Pattern, banks: BankCount) -> Bool {
  every at in 0..max_arrays { is_of(pattern[at], banks) }
}

pub spec fn is_numbered(numbers: Map<Pattern, Size>, banks: BankCount) -> Bool {
  every pattern, number in numbers { number < numbers.size and are_of(pattern, banks) }
}

// Numbers a pattern. So that its rotations share a number, it's first rotated until its first
// array's banks are as low as they go. Returns the number and that rotation.
pub fn number_pattern(
  edit numbers: Map<Pattern, Size>,
  pattern: Pattern,
  banks: BankCount,
) -> (Size, Bank) {
  proved require is_numbered(numbers, banks)
  claim is_numbered(numbers, banks) and numbers.size >= old numbers.size
  claim result.0 < numbers.size and result.1 < banks

  first = trimmed(pattern.first_where(set => set != 0) else 0, banks)
  var rotation: Bank = 0, lowest = first
  bank_set.for_each(first, bank => {
    invariant rotation < banks

    by = distance(bank, 0, banks)
    if rotated(first, by, banks) < lowest { (rotation, lowest) = (by, rotated(first, by, banks)) }
  })

  var turned = no_reads
  for at, set in pattern { turned[at] = rotated(set, rotation, banks) }
  (numbers.get_or_insert(turned, numbers.size), rotation)
}

// The sizes that `should_split` goes by. They change the time and the memory, but never the counts,
// and tests pass small ones.
pub data Limits {
  max_waiting: Size = 1 << 16,  // Like steps are merged first, this many different ones at a time.
  few_patterns: Size = 8192,
  patterns_per_part: Count = 16,
  max_counts: Size = 1 << 21,  // In all the histograms together.
}

pub type Histograms {
  pub readonly banks: BankCount,
  pub readonly numbers: Map<Pattern, Size> = Map(),
  pub readonly idle: List<Int> = [],
  pub readonly busy: Int = 0,       // How many slots are busy before any bank is chosen.
  pub readonly most_busy: Int = 0,  // No choice of banks makes more than this busy.

  limits: Limits,
  waiting: Map<Step<max_arrays>, Int> = Map(),
  has_many_steps: Bool = false,      // Whether they've been too many to wait together.
  steps: List<Int> = [],             // For each pattern. They're added to all its banks at the end.
  simple_numbers: List<Size?> = [],  // By the pattern's code.
}
  claim is_numbered(@numbers, @banks)
  claim @steps.size == @numbers.size and @idle.size == @numbers.size * @banks
  claim every known in @simple_numbers {
    if known is some(number) { number < @numbers.size }
  }
  claim every method { @banks == old @banks }

// Counts the reads of existing arrays, and of the new ones that have a pitch. The `anchor` is a new
// array that starts in bank 0, and counts as an existing one.
pub fn Histograms.new(
  walks: [Walk],
  pitches: Pitches,
  anchor: Position?,
  memory: Memory,
  limits: Limits = Limits {},
) -> Histograms {
  claim result.banks == memory.banks

  var moved: [Position?; max_arrays] = [none; max_arrays]
  for position in 0..max_arrays {
    if position != anchor { moved[position] = position }
  }

  var histograms = Histograms { banks: memory.banks, limits }
  for walk in walks {
    busy_banks.for_steps(
      walk,
      pitches,
      moved,
      memory,
      (step, times) => histograms.merge(step, times),
    )
  }

  histograms.finish()
  histograms
}

fn Histograms.merge(edit self, step: Step<max_arrays>, times: Int) {
  if @waiting.size >= @limits.max_waiting {
    @has_many_steps = true
    @add_waiting()
  }

  totals.add(edit @waiting.get_or_insert(step, 0), times)
}

fn Histograms.add_waiting(edit self) {
  var waiting = replace(edit @waiting, Map())
  for step, times in waiting { @add(step, times) }
  waiting.clear()
  @waiting = waiting
}

fn Histograms.finish(edit self) {
  @add_waiting()
  for number, steps in @steps {
    for edit count in @idle[number * @banks..][..@banks] { count = count +% steps }
  }
}

fn Histograms.add(edit self, step: Step<max_arrays>, times: Int) {
  Step { fixed, moved } = step
  taken = fixed.count_ones()
  totals.add(edit @busy, taken, times)
  totals.add(edit @most_busy, min(taken + moved.sum(set => set.count_ones()), @banks), times)
  if moved == no_reads { return }

  if @should_split(moved) {
    @add_split(moved, fixed, times)
  } else {
    (number, rotation) = @number_of(moved)
    @add_to_histogram(number, rotated(fixed, rotation, @banks), times)
  }
}

// A step is split only if there are many patterns, and splitting would make fewer. It's then split
// if that's the quicker way, or if the histograms have all the memory that they may take.
fn Histograms.should_split(self, pattern: Pattern) -> Bool {
  @numbers.size >= @limits.few_patterns
    and @splitting_saves_patterns(pattern)
    and (@splitting_is_quicker(pattern) or @idle.size >= @limits.max_counts)
}

// Steps that read every array have some 275,000 simple patterns in 64 banks, which is more than a
// short request has steps. Those that leave an array out, or have it as the anchor, have far fewer.
fn Histograms.splitting_saves_patterns(self, pattern: Pattern) -> Bool {
  reads_every_array = not pattern.has(0)
  @has_many_steps or not reads_every_array
}

// Splitting adds to a histogram for each part, but that pays if the patterns far outnumber those.
fn Histograms.splitting_is_quicker(self, pattern: Pattern) -> Bool {
  var parts = 1
  for set in pattern { parts = totals.product(parts, set.count_ones() + 1) }
  @numbers.size / @limits.patterns_per_part >= parts
}

fn Histograms.number_of(edit self, pattern: Pattern) -> (Size, Bank) {
  claim result.0 < @numbers.size and result.1 < @banks

  found = number_pattern(edit @numbers, pattern, @banks)
  @idle.grow_to(@numbers.size * @banks, 0)
  @steps.grow_to(@numbers.size, 0)
  found
}

inline fn Histograms.add_to_histogram(edit self, number: Size, taken: BankSet, times: Int) {
  proved require number < @numbers.size

  @steps[number] = @steps[number] +% times
  edit counts = @idle[number * @banks..][..@banks]
  bank_set.for_each(trimmed(taken, @banks), bank => { counts[bank] = counts[bank] -% times })
}

// A simple pattern's code has a digit for each array: 0 if it isn't read, or else its bank plus 1.
const radix = max_banks + 1

// This and `add_parts` are written out for four arrays, and neither compiles if `max_arrays`
// changes.
const places: [Int; max_arrays] = [radix * radix * radix, radix * radix, radix, 1]

type Digit = Int where 0 <= it < radix

fn Histograms.add_split(edit self, pattern: Pattern, taken: BankSet, times: Int) {
  banks = @banks
  var weight = times
  for lead, set in pattern {
    // These are the parts in which no earlier array is read. This one's bank is rotated to 0.
    bank_set.for_each(trimmed(set, banks), bank => {
      by = distance(bank, 0, banks)
      var later = no_reads
      for at in lead + 1..max_arrays { later[at] = rotated(pattern[at], by, banks) }
      @add_parts(lead, later, rotated(taken, by, banks), weight)
    })

    weight = weight *% (1 - set.count_ones())
  }
}

fn Histograms.add_parts(edit self, lead: Position, later: Pattern, taken: BankSet, times: Int) {
  // The first array is the lead, or else isn't read.
  [_, second, third, fourth] = later
  for_parts(second, times, (second_digit, of_two) => {
    for_parts(third, of_two, (third_digit, of_three) => {
      for_parts(fourth, of_three, (fourth_digit, of_four) => {
        code = places[lead] + second_digit * places[1] + third_digit * places[2] + fourth_digit
        @add_to_histogram(@simple_number(code), taken, of_four)
      })
    })
  })
}

// Visits the digit of each part of one array's reads, and how many times that part counts.
inline fn for_parts(set: BankSet, times: Int, visit: fn(Digit, Int)) {
  bank_set.for_each(set, bank => visit(bank + 1, times))
  if set.count_ones() != 1 { visit(0, times *% (1 - set.count_ones())) }
}

inline fn Histograms.simple_number(edit self, code: Size) -> Size {
  proved require code < 2 * places[0]
  claim result < @numbers.size

  if code < @simple_numbers.size and @simple_numbers[code] is some(number) { return number }
  @new_simple_number(code)
}

fn Histograms.new_simple_number(edit self, code: Size) -> Size {
  proved require code < 2 * places[0]
  claim result < @numbers.size

  var pattern = no_reads
  for at, place in places {
    digit = code / place % radix
    if digit > 0 { pattern[at] = 1 << (digit - 1) }
  }

  // Its first bank is already 0, so it isn't rotated.
  (number, _) = @number_of(pattern)
  @simple_numbers.grow_to(code + 1, none)
  @simple_numbers[code] = number
  number
}
