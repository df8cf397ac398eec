// The same bounds as in big_bounds, in a machine word each, which is far quicker.
import ./scaling { scaled }

const bits = 62

// A number from `low * 2^shift` to `high * 2^shift`.
data Bounds { low: Digits, high: Digits, shift: Size }
type Digits = Int where 0 <= it <= 1 << bits

spec fn Bounds.least(self) -> Int { scaled(@low, @shift) }
spec fn Bounds.most(self) -> Int { scaled(@high, @shift) }

// Whether `left^exponent <= right^exponent * 2^doublings`, or none if it's too close to tell.
pub fn try_compare(left: Size, right: Size, exponent: Size, doublings: Size) -> Bool? {
  claim if result is some(answer) {
    answer == (left.power(exponent) <= scaled(right.power(exponent), doublings))
  }

  a = power(left, exponent)
  b = power(right, exponent)
  proof scaling.keeps_order(b.least(), right.power(exponent), doublings)
  proof scaling.keeps_order(right.power(exponent), b.most(), doublings)
  proof scaling.shifts_add(b.low, b.shift, doublings)
  proof scaling.shifts_add(b.high, b.shift, doublings)
  if is_at_most(a.high, a.shift, b.low, b.shift + doublings) { return true }
  if not is_at_most(a.low, a.shift, b.high, b.shift + doublings) { return false }
  none
}

fn power(base: Size, exponent: Size) -> Bounds {
  decreases exponent
  claim result.least() <= base.power(exponent) <= result.most()

  if exponent == 0 { return exactly(1) }
  root = power(base, exponent / 2)
  square = root.times(root)
  proof power_of_sum(base, exponent / 2, exponent / 2)
  proof scaling.products_keep_order(
    root.least(),
    base.power(exponent / 2),
    root.most(),
    root.least(),
    base.power(exponent / 2),
    root.most(),
  )
  if exponent % 2 == 0 { return square }
  proof scaling.products_keep_order(
    square.least(),
    base.power(exponent - 1),
    square.most(),
    base,
    base,
    base,
  )
  square.times(exactly(base))
}

fn exactly(number: Size) -> Bounds {
  claim result.least() == number and result.most() == number

  Bounds { low: number, high: number, shift: 0 }
}

// Keeps the product's first `bits` bits, and rounds outward.
fn Bounds.times(self, other: Bounds) -> Bounds {
  claim result.least() <= @least() * other.least()
  claim result.most() >= @most() * other.most()

  low = i128(@low) * other.low
  high = i128(@high) * other.high
  dropped = Int(high >> bits).bit_width()
  proof scaling.multiplies(@low, @shift, other.low, other.shift)
  proof scaling.multiplies(@high, @shift, other.high, other.shift)
  proof scaling.rounds_outward(low, @shift + other.shift, dropped)
  proof scaling.rounds_outward(high, @shift + other.shift, dropped)
  Bounds {
    low: Int(shift_down(low, dropped)),
    high: Int(shift_up(high, dropped)),
    shift: @shift + other.shift + dropped,
  }
}

fn is_at_most(left: Digits, left_shift: Size, right: Digits, right_shift: Size) -> Bool {
  claim result == (scaled(left, left_shift) <= scaled(right, right_shift))

  proof scaling.compares(left, left_shift, right, right_shift)
  if left_shift >= right_shift {
    left <= shift_down(right, left_shift - right_shift)
  } else {
    shift_up(left, right_shift - left_shift) <= right
  }
}

fn shift_down(number: i128, places: Size) -> i128 {
  require number >= 0
  claim result == scaling.down(number, places)

  proof shift_is_power(places)
  proof shift_is_power(127)
  proof power_grows_with_exponent(2, 127, places)
  if places < 127 { number >> places } else { 0 }
}

fn shift_up(number: i128, places: Size) -> i128 {
  require number >= 0
  claim result == scaling.up(number, places)

  if number == 0 { 0 } else { shift_down(number - 1, places) + 1 }
}
