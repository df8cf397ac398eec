// An exact comparison of powers that are too large to write out.
import ./big_bounds
import ./scaling { scaled }
import ./word_bounds

// Whether `left^exponent <= right^exponent * 2^doublings`.
pub fn is_at_most(left: Size, right: Size, exponent: Size, doublings: Size) -> Bool {
  require exponent > 0
  claim result == (left.power(exponent) <= scaled(right.power(exponent), doublings))

  // No bounds can settle a tie, but taking this root turns every tie into one with an exponent
  // of 1.
  root = exponent.gcd(doublings)
  proof roots_keep_order(left, right, exponent / root, doublings / root, root)
  compare(left, right, exponent / root, doublings / root)
}

fn compare(left: Size, right: Size, exponent: Size, doublings: Size) -> Bool {
  claim result == (left.power(exponent) <= scaled(right.power(exponent), doublings))

  if word_bounds.try_compare(left, right, exponent, doublings) is some(answer) { return answer }

  var bits: Size = 128
  loop {
    if big_bounds.try_compare(left, right, exponent, doublings, bits) is some(answer) {
      return answer
    }

    bits *= 2
  }
}

proof fn roots_keep_order(left: Int, right: Int, exponent: Int, doublings: Int, root: Int) {
  require left >= 0, right >= 0, exponent >= 0, doublings >= 0, root >= 1
  claim (left.power(exponent) <= scaled(right.power(exponent), doublings))
    == (left.power(exponent * root) <= scaled(right.power(exponent * root), doublings * root))

  power_of_power(left, exponent, root)
  power_of_product(right.power(exponent), Int(2).power(doublings), root)
  powers_keep_order(left.power(exponent), scaled(right.power(exponent), doublings), root)
}

pub proof fn powers_keep_order(a: Int, b: Int, exponent: Int) {
  require a >= 0, b >= 0, exponent >= 1
  decreases exponent
  claim (a <= b) == (a.power(exponent) <= b.power(exponent))

  if exponent > 1 { powers_keep_order(a, b, exponent - 1) }
}
