// Why a run of reads can be checked as one block, and a range just at the ends of its loops.

part of walk

// The reads move together, lie in the block from the first to the last, and have its area.
spec fn is_run(run: [Read]) -> Bool {
  if run.is_empty() { return false }
  (lead, last) = (run[0], run[run.size - 1])
  (bottom, right) = (last.row + last.height, last.column + last.width)
  area(run) == (bottom - lead.row) * (right - lead.column) and every access in run {
    moves_with(access, lead)
      and lead.row <= access.row <= bottom - access.height
      and lead.column <= access.column <= right - access.width
  }
}

spec fn area(reads: [Read]) -> Int { reads.sum(access => access.height * access.width) }

spec fn is_row(reads: [Read], first: Int, end: Int) -> Bool {
  0 <= first < end <= reads.size
    and every at in first + 1..end { is_right_of(reads[at], reads[at - 1]) }
}

proof fn row_is_run(reads: [Read], first: Int, end: Int) {
  require is_row(reads, first, end)
  claim is_run(reads[first..end])
  claim reads[end - 1].row == reads[first].row and reads[end - 1].height == reads[first].height
  decreases end - first

  if end > first + 1 { row_is_run(reads, first, end - 1) }
}

proof fn row_extends_run(reads: [Read], first: Int, end: Int, per_row: Int) {
  require 0 <= first, 0 < per_row, first + per_row <= end <= reads.size - per_row
  require is_run(reads[first..end]), is_row(reads, end - per_row, end)
  require reads[end - per_row].column == reads[first].column
  require every at in end..end + per_row { is_below(reads[at], reads[at - per_row]) }
  claim is_row(reads, end, end + per_row) and reads[end].column == reads[first].column
  claim is_run(reads[first..end + per_row])

  row_is_run(reads, end, end + per_row)
  runs_stack(reads[first..end], reads[end..end + per_row])
}

proof fn runs_stack(upper: [Read], lower: [Read]) {
  require is_run(upper), is_run(lower), moves_with(lower[0], upper[0])
  require lower[0].row == upper[upper.size - 1].row + upper[upper.size - 1].height
  require lower[0].column == upper[0].column
  require lower[lower.size - 1].column + lower[lower.size - 1].width
    == upper[upper.size - 1].column + upper[upper.size - 1].width
  claim is_run(upper + lower)
}

spec fn block_stays_inside(lead: Read, last: Read, target: Shape, sweep: Sweep) -> Bool {
  (height, width) = (last.row + last.height - lead.row, last.column + last.width - lead.column)
  slides_within(
    lead.row, height, lead.each_step.down, lead.each_pass.down, target.rows, sweep.steps,
    sweep.passes,
  )
    and slides_within(
      lead.column, width, lead.each_step.right, lead.each_pass.right, target.columns, sweep.steps,
      sweep.passes,
    )
}

proof fn run_adds_bytes(sweep: Sweep, first: Int, end: Int, shapes: [Shape]) {
  require 0 <= first < end <= sweep.reads.size, is_run(sweep.reads[first..end])

  spec reads = sweep.reads

  claim bytes_per_step(reads[..end], shapes)
    == bytes_per_step(reads[..first], shapes)
      + area(reads[first..end]) * reads[first].target(shapes).element_bytes
  claim bytes_per_step(reads[..end], shapes) * sweep.total_steps()
    <= bytes_per_step(reads, shapes) * sweep.total_steps()

  bytes_of_one_array(reads[first..end], shapes, reads[first].target(shapes))
}

proof fn bytes_of_one_array(reads: [Read], shapes: [Shape], target: Shape) {
  require every access in reads { access.target(shapes) == target }
  claim bytes_per_step(reads, shapes) == area(reads) * target.element_bytes

  if not reads.is_empty() { bytes_of_one_array(reads[..reads.size - 1], shapes, target) }
}

proof fn sweep_adds_bytes(sweeps: [Sweep], index: Int, shapes: [Shape]) {
  require 0 <= index < sweeps.size
  claim total_bytes(sweeps[..index + 1], shapes)
    == total_bytes(sweeps[..index], shapes)
      + bytes_per_step(sweeps[index].reads, shapes) * sweeps[index].total_steps()
  claim total_bytes(sweeps[..index + 1], shapes) <= total_bytes(sweeps, shapes)
}

// A range is furthest out at the first or last step of the first or last pass.
proof fn corners_decide(
  first: Int,
  size: Int,
  per_step: Int,
  per_pass: Int,
  limit: Int,
  steps: Int,
  passes: Int,
) {
  require steps > 0, passes > 0

  spec by_steps = per_step * (steps - 1)
  spec by_passes = per_pass * (passes - 1)

  claim slides_within(first, size, per_step, per_pass, limit, steps, passes)
    == (first + min(by_steps, 0) + min(by_passes, 0) >= 0
      and first + max(by_steps, 0) + max(by_passes, 0) <= limit - size)

  if slides_within(first, size, per_step, per_pass, limit, steps, passes) {
    // The end of the first pass.
    is_within_at(first, size, per_step, per_pass, limit, steps, passes, steps - 1, 0)

    // The start and the end of the last.
    is_within_at(first, size, per_step, per_pass, limit, steps, passes, 0, passes - 1)
    is_within_at(first, size, per_step, per_pass, limit, steps, passes, steps - 1, passes - 1)
  }
}

proof fn is_within_at(
  first: Int,
  size: Int,
  per_step: Int,
  per_pass: Int,
  limit: Int,
  steps: Int,
  passes: Int,
  step: Int,
  pass: Int,
) {
  require slides_within(first, size, per_step, per_pass, limit, steps, passes)
  require 0 <= step < steps, 0 <= pass < passes
  claim 0 <= first + pass * per_pass + step * per_step <= limit - size
}
