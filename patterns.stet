// Sorts a request's steps by the pattern of banks that the new arrays read. Each pattern has a
// histogram, which counts its idle slots in each bank. A slot is one bank in one step.
//
// There may be millions of patterns, so once there are many, a step is split into simple ones, in
// which each array reads one bank or none. Those are few, however long the sweeps are. Reading
// three banks leaves the same slots idle as three steps that read one each, less two that read
// none. That holds wherever the arrays start, so the histograms still add up to the exact counts.
//
// A count in a histogram may then be negative, or larger than an Int. But the totals that they add
// up to do fit one, so all arithmetic on histograms wraps, modulo 2^64.

import ./bank_set { Bank, BankSet, distance, is_of, rotated, trimmed }
import ./busy_banks { Pitches, Step }
import ./layout { BankCount, Memory, max_banks }
import ./totals
import ./walk { Position, Walk, max_arrays }

// The banks that each new array reads in one step, if it starts in bank 0.
pub type Pattern = [BankSet; max_arrays]

pub const no_reads: Pattern = [0; max_arrays]

pub spec fn are_of(pattern: Pattern, banks: BankCount) -> Bool {
  every at in 0..max_arrays { is_of(pattern[at], banks) }
}

pub spec fn is_numbered(numbers: Map<Pattern, Size>, banks: BankCount) -> Bool {
  every pattern, number in numbers { number < numbers.size and are_of(pattern, banks) }
}

// Numbers a pattern. So that its rotations share a number, it's first rotated until its first
// array's banks are as low as they go. Returns the number and that rotation.
pub fn number_pattern(
  edit numbers: Map<Pattern, Size>,
  pattern: Pattern,
  banks: BankCount,
) -> (Size, Bank) {
  proved require is_numbered(numbers, banks)
  claim is_numbered(numbers, banks) and numbers.size >= old numbers.size
  claim result.0 < numbers.size and result.1 < banks

  first = trimmed(pattern.first_where(set => set != 0) else 0, banks)
  var rotation: Bank = 0, lowest = first
  bank_set.for_each(first, bank => {
    invariant rotation < banks

    by = distance(bank, 0, banks)
    if rotated(first, by, banks) < lowest { (rotation, lowest) = (by, rotated(first, by, banks)) }
  })

  var turned = no_reads
  for at, set in pattern { turned[at] = rotated(set, rotation, banks) }
  (numbers.get_or_insert(turned, numbers.size), rotation)
}

// Steps that are alike are merged before they go into histograms, up to this many at a time.
const max_waiting = 1 << 16

// Once there are more than a few patterns, a step is split if they far outnumber its parts, since
// that's then the quicker way. So that memory has a limit, it's also split if they hold
// `max_counts`.
const few_patterns = 8192
const patterns_per_part = 16
const max_counts = 1 << 21

pub type Histograms {
  pub readonly banks: BankCount,
  pub readonly numbers: Map<Pattern, Size> = Map(),
  pub readonly idle: List<Int> = [],
  pub readonly busy: Int = 0,       // How many slots are busy before any bank is chosen.
  pub readonly most_busy: Int = 0,  // No choice of banks makes more than this busy.

  max_whole: Size?,
  waiting: Map<Step<max_arrays>, Int> = Map(),
  is_long: Bool = false,             // Whether there have been too many steps to wait together.
  steps: List<Int> = [],             // For each pattern. They're added to all its banks at the end.
  simple_numbers: List<Size?> = [],  // By the pattern's code.
}
  claim is_numbered(@numbers, @banks)
  claim @steps.size == @numbers.size and @idle.size == @numbers.size * @banks
  claim every known in @simple_numbers {
    if known is some(number) { number < @numbers.size }
  }
  claim every method { @banks == old @banks }

// Counts the reads of existing arrays, and of the new ones that have a pitch. The `anchor` is a new
// array that starts in bank 0, and counts as an existing one. Tests give `max_whole`, to have steps
// split as soon as there are that many patterns.
pub fn Histograms.new(
  walks: [Walk],
  pitches: Pitches,
  anchor: Position?,
  memory: Memory,
  max_whole: Size? = none,
) -> Histograms {
  claim result.banks == memory.banks

  var moved: [Position?; max_arrays] = [none; max_arrays]
  for position in 0..max_arrays {
    if position != anchor { moved[position] = position }
  }

  var histograms = Histograms { banks: memory.banks, max_whole }
  for walk in walks {
    busy_banks.for_steps(
      walk,
      pitches,
      moved,
      memory,
      (step, times) => histograms.merge(step, times),
    )
  }

  histograms.finish()
  histograms
}

fn Histograms.merge(edit self, step: Step<max_arrays>, times: Int) {
  if @waiting.size >= max_waiting {
    @is_long = true
    @add_waiting()
  }

  totals.add(edit @waiting.get_or_insert(step, 0), times)
}

fn Histograms.add_waiting(edit self) {
  var waiting = replace(edit @waiting, Map())
  for step, times in waiting { @add(step, times) }
  waiting.clear()
  @waiting = waiting
}

fn Histograms.finish(edit self) {
  @add_waiting()
  for number, steps in @steps {
    for edit count in @idle[number * @banks..][..@banks] { count = count +% steps }
  }
}

fn Histograms.add(edit self, step: Step<max_arrays>, times: Int) {
  Step { fixed, moved } = step
  taken = fixed.count_ones()
  totals.add(edit @busy, taken, times)
  totals.add(edit @most_busy, min(taken + moved.sum(set => set.count_ones()), @banks), times)
  if moved == no_reads { return }

  if @should_split(moved) {
    @add_split(moved, fixed, times)
  } else {
    (number, rotation) = @number_of(moved)
    @add_to_histogram(number, rotated(fixed, rotation, @banks), times)
  }
}

fn Histograms.should_split(self, pattern: Pattern) -> Bool {
  if @max_whole is some(most) { return @numbers.size >= most }

  if @numbers.size < few_patterns { return false }

  // With no anchor among four arrays, there are as many simple patterns as a long sweep has steps.
  if not (@is_long or pattern.has(0)) { return false }

  var parts = 1
  for set in pattern { parts = totals.product(parts, set.count_ones() + 1) }
  @numbers.size / patterns_per_part >= parts or @idle.size >= max_counts
}

fn Histograms.number_of(edit self, pattern: Pattern) -> (Size, Bank) {
  claim result.0 < @numbers.size and result.1 < @banks

  found = number_pattern(edit @numbers, pattern, @banks)
  @idle.grow_to(@numbers.size * @banks, 0)
  @steps.grow_to(@numbers.size, 0)
  found
}

inline fn Histograms.add_to_histogram(edit self, number: Size, taken: BankSet, times: Int) {
  proved require number < @numbers.size

  @steps[number] = @steps[number] +% times
  edit counts = @idle[number * @banks..][..@banks]
  bank_set.for_each(trimmed(taken, @banks), bank => { counts[bank] = counts[bank] -% times })
}

// A simple pattern's code has a digit for each array: 0 if it isn't read, or else its bank plus 1.
const radix = max_banks + 1
const places = [radix * radix * radix, radix * radix, radix, 1]

type Digit = Int where 0 <= it < radix

fn Histograms.add_split(edit self, pattern: Pattern, taken: BankSet, times: Int) {
  banks = @banks
  var weight = times
  for lead, set in pattern {
    // These are the parts in which no earlier array is read. This one's bank is rotated to 0.
    bank_set.for_each(trimmed(set, banks), bank => {
      by = distance(bank, 0, banks)
      var later = no_reads
      for at in lead + 1..max_arrays { later[at] = rotated(pattern[at], by, banks) }
      @add_parts(lead, later, rotated(taken, by, banks), weight)
    })

    weight = weight *% (1 - set.count_ones())
  }
}

fn Histograms.add_parts(edit self, lead: Position, later: Pattern, taken: BankSet, times: Int) {
  for_parts(later[1], times, (second, of_two) => {
    for_parts(later[2], of_two, (third, of_three) => {
      for_parts(later[3], of_three, (fourth, of_four) => {
        code = places[lead] + second * places[1] + third * places[2] + fourth
        @add_to_histogram(@simple_number(code), taken, of_four)
      })
    })
  })
}

// Visits the digit of each part of one array's reads, and how many times that part counts.
inline fn for_parts(set: BankSet, times: Int, visit: fn(Digit, Int)) {
  bank_set.for_each(set, bank => visit(bank + 1, times))
  if set.count_ones() != 1 { visit(0, times *% (1 - set.count_ones())) }
}

inline fn Histograms.simple_number(edit self, code: Size) -> Size {
  proved require code < 2 * places[0]
  claim result < @numbers.size

  if code < @simple_numbers.size and @simple_numbers[code] is some(number) { return number }
  @new_simple_number(code)
}

fn Histograms.new_simple_number(edit self, code: Size) -> Size {
  proved require code < 2 * places[0]
  claim result < @numbers.size

  var pattern = no_reads
  for at, place in places {
    digit = code / place % radix
    if digit > 0 { pattern[at] = 1 << (digit - 1) }
  }

  // Its first bank is already 0, so it isn't rotated.
  (number, _) = @number_of(pattern)
  @simple_numbers.grow_to(code + 1, none)
  @simple_numbers[code] = number
  number
}
