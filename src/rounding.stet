// Reads a number that may have any number of decimal places, and rounds it to a Level.
must not panic

import decimal { Written }
import ./scan { Level }

// Whether `whole` is within a half of `digits` times 10^`shift`, and is even if it's exactly a half
// away. `pow10` of a negative number is 1, so only one of the two sides is scaled.
spec fn is_nearest(whole: Int, digits: [u8], shift: Int) -> Bool {
  one = pow10(-shift)
  error = 2 * (whole * one - value_of_digits(digits, 10) * pow10(shift))
  -one <= error <= one and (-one < error < one or whole % 2 == 0)
}

spec fn is_too_large(digits: [u8], shift: Int) -> Bool {
  value_of_digits(digits, 10) * pow10(shift) >= Int.max_value() * pow10(-shift)
}

// Whether `level` is the nearest millionth to `number`, or is none because no Level can hold that.
spec fn rounds_to(number: Written, level: Level?) -> Bool {
  digits = number.whole.bytes + number.fraction.bytes
  shift = number.exponent - number.fraction.size + 6
  rounded = level else return is_too_large(digits, shift)
  is_nearest(if number.is_negative { -rounded.units } else { rounded.units }, digits, shift)
}

// Returns none if `word` isn't a number, or is too large for a Level.
pub fn read(word: Str) -> Level? {
  claim if Level.read(word) is some(exact) {
    result == exact
  } else if decimal.split(word) is some(number) {
    rounds_to(number, result)
  } else {
    result is none
  }

  // The library's reader never rounds, but it's faster, since it doesn't copy the digits.
  if Level.read(word) is some(exact) { return exact }
  number = try decimal.split(word)
  units = try nearest_whole(number.digits(), number.scale() + Level.places)
  Level.units(if number.is_negative { -units } else { units })
}

// Rounds `digits` times 10^`shift` to the nearest whole number, and a tie to the even one. Returns
// none if that's too large for an Int.
fn nearest_whole(digits: [u8], shift: Int) -> Int? {
  proved require digits.size > 0 and every digit in digits { '0' <= digit <= '9' }

  claim if result is some(whole) { whole >= 0 and is_nearest(whole, digits, shift) }
  claim if result is none { is_too_large(digits, shift) }

  if shift >= 0 {
    proof pow10_is_power(shift)
    value = try digits.parse_digits(10)
    return if value == 0 { 0 } else { value.checked_mul(try Int(10).checked_pow(shift)) }
  }

  point = digits.size + shift
  if point < 0 {  // The number is under a tenth.
    proof value_is_bounded(digits)
    proof pow10_grows(digits.size + 1, -shift)
    return 0
  }

  proof value_splits_at_digit(digits, point)
  proof value_is_bounded(digits[point + 1..])
  whole = if point == 0 { 0 } else { try digits[..point].parse_digits(10) }
  is_up = match digits[point] {
    '5' => whole % 2 == 1 or digits[point + 1..].any(digit => digit != '0')
    else => digits[point] > '5'
  }

  if is_up { whole.checked_add(1) } else { whole }
}

// ## Facts about digits

proof fn value_splits(digits: [u8], at: Int) {
  require 0 <= at <= digits.size

  claim value_of_digits(digits, 10)
    == value_of_digits(digits[..at], 10) * pow10(digits.size - at)
      + value_of_digits(digits[at..], 10)
}

proof fn value_splits_at_digit(digits: [u8], at: Int) {
  require 0 <= at < digits.size

  claim value_of_digits(digits, 10)
    == value_of_digits(digits[..at], 10) * pow10(digits.size - at)
      + digit_of(digits[at]) * pow10(digits.size - at - 1)
      + value_of_digits(digits[at + 1..], 10)

  value_splits(digits, at)       // Split before the digit,
  value_splits(digits[at..], 1)  // and then after it.
}

proof fn value_is_bounded(digits: [u8]) {
  require every digit in digits { '0' <= digit <= '9' }

  claim value_of_digits(digits, 10) < pow10(digits.size)
  claim (value_of_digits(digits, 10) == 0) == every digit in digits { digit == '0' }
}

proof fn pow10_is_power(n: Int) {
  claim pow10(n) == Int(10).power(n)

  if n > 0 { pow10_is_power(n - 1) }
}
