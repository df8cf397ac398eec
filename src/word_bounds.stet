// Bounds on a power, as in big_bounds, but in a machine word each, which is far quicker.
import ./scaling { scaled }

const bits = 60
const least_bits = bits - 2

// A number from `low * 2^shift` to `high * 2^shift`.
data Bounds { low: Digits, high: Digits, shift: Size }
type Digits = Int where 0 <= it <= 1 << bits

spec fn Bounds.least(self) -> Int { scaled(@low, @shift) }
spec fn Bounds.most(self) -> Int { scaled(@high, @shift) }

// Whether `left^exponent <= right^exponent * 2^doublings`, or none if it's too close to tell.
pub fn try_compare(left: Size, right: Size, exponent: Size, doublings: Size) -> Bool? {
  claim if result is some(answer) {
    answer == (left.power(exponent) <= scaled(right.power(exponent), doublings))
  }

  if right == 0 { return none }

  // Dividing first leaves one power to work out: the question is now whether
  // (left * 2^places / right)^exponent <= 2^limit.
  places = bits - 1 - left.bit_width() + right.bit_width()
  limit = doublings + places * exponent
  dividend = i128(left) << places
  quotient = Int(dividend / right)
  ratio = power(Bounds { low: quotient, high: quotient + 1, shift: 0 }, exponent)

  proof shift_is_power(places)
  proof ratio_settles(left, right, exponent, doublings, places, quotient)
  proof ratio_settles(left, right, exponent, doublings, places, quotient + 1)
  if is_at_most(ratio.high, ratio.shift, 1, limit) { return true }
  if not is_at_most(ratio.low, ratio.shift, 1, limit) { return false }
  none
}

proof fn ratio_settles(
  left: Int,
  right: Int,
  exponent: Int,
  doublings: Int,
  places: Int,
  ratio: Int,
) {
  require left >= 0, right >= 1, exponent >= 0, doublings >= 0, places >= 0, ratio >= 0

  spec is_within = ratio.power(exponent) <= scaled(1, doublings + places * exponent)
  spec answer = left.power(exponent) <= scaled(right.power(exponent), doublings)
  claim if scaled(left, places) <= ratio * right and is_within { answer }
  claim if scaled(left, places) >= ratio * right and not is_within { not answer }

  power_of_product(left, Int(2).power(places), exponent)
  power_of_power(2, places, exponent)
  power_of_product(ratio, right, exponent)
  if scaled(left, places) <= ratio * right {
    power_grows_with_base(scaled(left, places), ratio * right, exponent)
  } else {
    power_grows_with_base(ratio * right, scaled(left, places), exponent)
  }

  scaling.shifts_add(right.power(exponent), doublings, places * exponent)
  scaling.keeps_order(
    left.power(exponent),
    scaled(right.power(exponent), doublings),
    places * exponent,
  )
}

fn power(base: Bounds, exponent: Size) -> Bounds {
  decreases exponent
  claim result.least() <= base.least().power(exponent)
  claim result.most() >= base.most().power(exponent)

  if exponent == 0 { return Bounds { low: 1, high: 1, shift: 0 } }
  if exponent == 1 { return base }
  root = power(base, exponent / 2)
  square = root.times(root)
  proof power_of_sum(base.least(), exponent / 2, exponent / 2)
  proof power_of_sum(base.most(), exponent / 2, exponent / 2)
  if exponent % 2 == 0 { return square }
  proof mul_monotonic(square.least(), base.least().power(exponent - 1), base.least())
  proof mul_monotonic(base.most().power(exponent - 1), square.most(), base.most())
  square.times(base)
}

// Keeps the product's first `bits` bits, and rounds outward. Digits always have about that many, so
// most of the rest can be dropped by a constant shift, which is much quicker on an i128.
inline fn Bounds.times(self, other: Bounds) -> Bounds {
  claim result.least() <= @least() * other.least()
  claim result.most() >= @most() * other.most()

  low = Int((i128(@low) * other.low) >> least_bits)
  high = Int((i128(@high) * other.high) >> least_bits)
  excess = (high >> bits).bit_width()
  shift = @shift + other.shift
  proof {
    scaling.multiplies(@low, @shift, other.low, other.shift)
    scaling.multiplies(@high, @shift, other.high, other.shift)
    shift_is_power(least_bits)
    shift_is_power(excess)
    scaling.rounds_outward(@low * other.low, shift, least_bits)
    scaling.rounds_outward(low, shift + least_bits, excess)
    scaling.rounds_outward(@high * other.high + 1, shift, least_bits)
    scaling.rounds_outward(high + 1, shift + least_bits, excess)
  }

  Bounds { low: low >> excess, high: (high >> excess) + 1, shift: shift + least_bits + excess }
}

fn is_at_most(left: Digits, left_shift: Size, right: Digits, right_shift: Size) -> Bool {
  claim result == (scaled(left, left_shift) <= scaled(right, right_shift))

  proof scaling.compares(left, left_shift, right, right_shift)
  if left_shift >= right_shift {
    left <= shift_down(right, left_shift - right_shift)
  } else {
    shift_up(left, right_shift - left_shift) <= right
  }
}

fn shift_down(number: Digits, places: Size) -> Int {
  claim result == scaling.down(number, places)

  proof shift_is_power(places)
  if places < 63 { number >> places } else { 0 }
}

fn shift_up(number: Digits, places: Size) -> Int {
  claim result == scaling.up(number, places)

  if number == 0 { 0 } else { shift_down(number - 1, places) + 1 }
}
