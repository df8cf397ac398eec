// Bounds on a power that's too large to write out, to any precision that's asked for.
import big { Nat }
import ./scaling { scaled }

// A number from `low * 2^shift` to `high * 2^shift`.
data Bounds { low: Nat, high: Nat, shift: Size }

spec fn Bounds.least(self) -> Int { scaled(@low.value(), @shift) }
spec fn Bounds.most(self) -> Int { scaled(@high.value(), @shift) }

// Whether `left^exponent <= right^exponent * 2^doublings`, or none if the first `bits` bits of each
// side don't settle it.
pub fn try_compare(left: Size, right: Size, exponent: Size, doublings: Size, bits: Size) -> Bool? {
  claim if result is some(answer) {
    answer == (left.power(exponent) <= scaled(right.power(exponent), doublings))
  }

  a = power(left, exponent, bits)
  b = power(right, exponent, bits)
  proof scaling.shifts_add(b.low.value(), b.shift, doublings)
  proof scaling.shifts_add(b.high.value(), b.shift, doublings)
  if is_at_most(a.high, a.shift, b.low, b.shift + doublings) { return true }
  if not is_at_most(a.low, a.shift, b.high, b.shift + doublings) { return false }
  none
}

fn power(base: Size, exponent: Size, bits: Size) -> Bounds {
  decreases exponent
  claim result.least() <= base.power(exponent) <= result.most()

  if exponent == 0 { return exactly(1) }
  root = power(base, exponent / 2, bits)
  square = root.times(root, bits)
  proof power_of_sum(base, exponent / 2, exponent / 2)
  if exponent % 2 == 0 { return square }
  proof scaling.products_keep_order(
    square.least(),
    base.power(exponent - 1),
    square.most(),
    base,
    base,
    base,
  )
  square.times(exactly(base), bits)
}

fn exactly(number: Size) -> Bounds {
  claim result.least() == number and result.most() == number

  Bounds { low: Nat.from_u64(u64(number)), high: Nat.from_u64(u64(number)), shift: 0 }
}

// Keeps the product's first `bits` bits, and rounds outward.
fn Bounds.times(self, other: Bounds, bits: Size) -> Bounds {
  claim result.least() <= @least() * other.least()
  claim result.most() >= @most() * other.most()

  low = @low.mul(other.low)
  high = @high.mul(other.high)
  dropped = max(high.bit_length() - bits, 0)
  proof scaling.multiplies(@low.value(), @shift, other.low.value(), other.shift)
  proof scaling.multiplies(@high.value(), @shift, other.high.value(), other.shift)
  proof scaling.rounds_outward(low.value(), @shift + other.shift, dropped)
  proof scaling.rounds_outward(high.value(), @shift + other.shift, dropped)
  Bounds {
    low: shift_down(low, dropped),
    high: shift_up(high, dropped),
    shift: @shift + other.shift + dropped,
  }
}

fn is_at_most(left: Nat, left_shift: Size, right: Nat, right_shift: Size) -> Bool {
  claim result == (scaled(left.value(), left_shift) <= scaled(right.value(), right_shift))

  proof scaling.compares(left.value(), left_shift, right.value(), right_shift)
  if left_shift >= right_shift {
    left.compare(shift_down(right, left_shift - right_shift)) <= 0
  } else {
    shift_up(left, right_shift - left_shift).compare(right) <= 0
  }
}

fn shift_down(number: Nat, places: Size) -> Nat {
  claim result.value() == scaling.down(number.value(), places)

  proof powers_agree(places)
  number.shr(places)
}

fn shift_up(number: Nat, places: Size) -> Nat {
  claim result.value() == scaling.up(number.value(), places)

  one = Nat.from_u64(1)
  below = number.checked_sub(one) else return Nat.zero()
  shift_down(below, places).add(one)
}

proof fn powers_agree(exponent: Int) { claim big.power(2, exponent) == Int(2).power(exponent) }
