import big { Nat }
import ./units { PositiveCount }

type Exponent = Int where 1 <= it <= 200

test "the answer is the one that the whole powers give" (
  left: Size,
  right: Size,
  exponent: Exponent,
  doublings: u8,
) {
  whole_right = Nat.from_u64(u64(right)).pow(exponent).shl(doublings)
  expected = Nat.from_u64(u64(left)).pow(exponent).compare(whole_right) <= 0
  expect is_at_most(left, right, exponent, doublings) == expected
}

test "a tie is settled, however large its powers are" (right: u32) {
  exponent = each(1, 1_000_003, 31_536_000_000_000)
  halvings = each(0, 1, 20)
  left = Int(right) << halvings
  expect is_at_most(left, right, exponent, halvings * exponent)
  expect not is_at_most(left + 1, right, exponent, halvings * exponent)
}

// Each p / q is closer to the square root of 2 than the last, and on the other side of it.
test "near ties are settled, including those that are too close for a word" {
  var p = 1, q = 1, is_below = true, too_close = 0
  while p < 1 << 55 {
    expect is_at_most(p, q, 2, 1) == is_below
    if word_bounds.try_compare(p, q, 2, 1) is none { too_close += 1 }
    next_q = p + q
    p += 2 * q
    q = next_q
    is_below = not is_below
  }

  expect too_close > 10
}

// Otherwise the answers would still be right, but a large pool would be many times slower.
test "a word settles what isn't a near tie, even at the largest exponent" (right: PositiveCount) {
  exponent = 31_536_000_000_000
  expect word_bounds.try_compare(2 * right - 1, right, exponent, exponent) == true
  expect word_bounds.try_compare(2 * right + 1, right, exponent, exponent) == false
}
