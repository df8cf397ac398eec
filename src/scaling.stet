// Facts about numbers of the form `digits * 2^shift`, for the proofs about bounds.

pub spec fn scaled(digits: Int, shift: Int) -> Int {
  claim if digits >= 0 { result >= 0 }

  digits * Int(2).power(shift)
}

// Drops the last `places` bits, rounding down.
pub spec fn down(digits: Int, places: Int) -> Int { digits / Int(2).power(places) }

// Drops the last `places` bits, rounding up.
pub spec fn up(digits: Int, places: Int) -> Int {
  if digits == 0 { 0 } else { down(digits - 1, places) + 1 }
}

pub proof fn keeps_order(a: Int, b: Int, shift: Int) {
  claim (a <= b) == (scaled(a, shift) <= scaled(b, shift))
}

pub proof fn shifts_add(digits: Int, first: Int, second: Int) {
  require first >= 0, second >= 0
  claim scaled(scaled(digits, first), second) == scaled(digits, first + second)
}

pub proof fn multiplies(a: Int, a_shift: Int, b: Int, b_shift: Int) {
  require a_shift >= 0, b_shift >= 0
  claim scaled(a, a_shift) * scaled(b, b_shift) == scaled(a * b, a_shift + b_shift)

  power_of_sum(2, a_shift, b_shift)
}

pub proof fn products_keep_order(a_low: Int, a: Int, a_high: Int, b_low: Int, b: Int, b_high: Int) {
  require 0 <= a_low <= a <= a_high, 0 <= b_low <= b <= b_high
  claim a_low * b_low <= a * b <= a_high * b_high
}

pub proof fn rounds_outward(digits: Int, shift: Int, places: Int) {
  require digits >= 0, shift >= 0, places >= 0
  claim scaled(down(digits, places), shift + places) <= scaled(digits, shift)
  claim scaled(up(digits, places), shift + places) >= scaled(digits, shift)

  shifts_add(down(digits, places), places, shift)
  shifts_add(up(digits, places), places, shift)
}

// Two numbers can be compared by dropping bits from one, and never adding any.
pub proof fn compares(a: Int, a_shift: Int, b: Int, b_shift: Int) {
  require a >= 0, b >= 0, a_shift >= 0, b_shift >= 0
  claim (scaled(a, a_shift) <= scaled(b, b_shift))
    == if a_shift >= b_shift {
      a <= down(b, a_shift - b_shift)
    } else {
      up(a, b_shift - a_shift) <= b
    }

  if a_shift >= b_shift {
    shifts_add(a, a_shift - b_shift, b_shift)
  } else {
    shifts_add(b, b_shift - a_shift, a_shift)
  }
}
