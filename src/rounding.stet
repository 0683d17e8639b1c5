// Reads a number that may have any number of decimal places, and rounds it to a Level.
must not panic

import decimal { Written }
import ./scan { Level }

// Returns none if `word` isn't a number, or is too large for a Level.
pub fn read(word: Str) -> Level? {
  // The library's reader never rounds, but it's faster, since it doesn't copy the digits.
  Level.read(word) else nearest_level(try decimal.split(word))
}

fn nearest_level(number: Written) -> Level? {
  units = try nearest_whole(number.digits(), number.scale() + Level.places)
  Level.units(if number.is_negative { -units } else { units })
}

// Rounds `digits` times 10^`shift` to the nearest whole number, and a tie to the even one. Returns
// none if that's too large for an Int.
fn nearest_whole(digits: [u8], shift: Int) -> Int? {
  if shift >= 0 {
    value = try digits.parse_digits(10)
    return if value == 0 { 0 } else { value.checked_mul(try Int(10).checked_pow(shift)) }
  }

  point = digits.size + shift
  if point < 0 { return 0 }  // It's under a tenth.
  whole = if point == 0 { 0 } else { try digits[..point].parse_digits(10) }
  is_up = match digits[point] {
    '5' => whole % 2 == 1 or digits[point + 1..].any(digit => digit != '0')
    else => digits[point] > '5'
  }

  if is_up { whole.checked_add(1) } else { whole }
}
