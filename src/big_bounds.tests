type Exponent = Int where 0 <= it <= 200
type Bits = Int where 1 <= it <= 100

test "an answer is the one that the whole powers give" (
  left: u32,
  right: u32,
  exponent: Exponent,
  doublings: Exponent,
  bits: Bits,
) {
  whole_right = Nat.from_u64(right).pow(exponent).shl(doublings)
  expected = Nat.from_u64(left).pow(exponent).compare(whole_right) <= 0
  expect try_compare(left, right, exponent, doublings, bits) is none
    or try_compare(left, right, exponent, doublings, bits) == expected

  // With room for every bit, there's always an answer.
  expect try_compare(left, right, exponent, doublings, 32 * exponent + 1) == expected
}

test "a near tie needs more bits" {
  // 131,836,323^2 is 46,611,179^2 * 2^3, plus 1.
  expect try_compare(131_836_323, 46_611_179, 2, 3, 40) is none
  expect try_compare(131_836_323, 46_611_179, 2, 3, 60) == false
}

test "powers with trillions of bits are compared without writing them out" {
  exponent = 31_536_000_000_000
  expect try_compare(1_000_000_000, 500_000_000, exponent, exponent + 1, 128) == true
  expect try_compare(1_000_000_000, 500_000_000, exponent, exponent - 1, 128) == false
}
