// Arithmetic on totals of words, banks and stalls.
//
// A request is refused unless the bytes that it reads fit an Int, and no total should be larger
// than those. But that takes the counts to be right, which isn't proved, so it's checked here.

pub inline fn sum(a: Int, b: Int) -> Int { a.checked_add(b) else miscounted() }
pub inline fn difference(a: Int, b: Int) -> Int { a.checked_sub(b) else miscounted() }
pub inline fn product(a: Int, b: Int) -> Int { a.checked_mul(b) else miscounted() }

pub inline fn add(edit total: Int, count: Int, times: Int = 1) {
  total = sum(total, product(count, times))
}

pub fn miscounted() -> never { panic("a total of words, banks or stalls is out of range") }
