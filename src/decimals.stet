// Reads a port or a prefix length. It has only digits and no leading zero, as in the `addr`
// library, so each number has one spelling.
pub fn read_decimal(digits: [u8]) -> u16? {
  claim if result is some(number) { digits == signed_decimal(Int(number)) }
  claim every number: u16 {
    if digits == signed_decimal(Int(number)) { result == number }
  }

  proof one_decimal(digits)
  if digits is ['0', _, ..] { return none }
  u16.of(try digits.parse_digits(10))
}
