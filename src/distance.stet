// How far a layer of a shot is from the camera. A distance may have any number of digits.

// The digits have no point, no zeros before the whole part and none after the fraction. So each
// number has one form, and comparing the fields in turn compares the numbers.
pub type Distance { digits_before_point: Size, digits: Text }

pub Distance is Ordered

pub fn is_digits(text: Str) -> Bool { not text.is_empty() and text.bytes.all(c => c.is_digit()) }

// Reads digits with an optional fraction, such as 9 or 10.25.
pub fn Distance.read(text: Str) -> Distance? {
  (before, after) = text.cut('.')
  fraction = after else "0"
  if not (is_digits(before) and is_digits(fraction)) { return none }

  start = before.bytes.find_where(c => c != '0') else before.size
  end = fraction.bytes.find_last_where(c => c != '0').map(last => last + 1) else 0
  Distance { digits_before_point: before.size - start, digits: before[start..] + fraction[..end] }
}
