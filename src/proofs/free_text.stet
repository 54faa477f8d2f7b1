part of free_text

proof fn addresses_have_only_their_bytes(text: [u8]) {
  claim if addr.parse_spec(text) is not none {
    every byte in text { address_bytes.has(byte) }
  }

  if addr.parse_spec(text) is some(address) { addr.address_characters(text, address) }
}

proof fn bytes_have_three_digits(digits: [u8]) {
  claim if digits.parse_digits(10) is some(value)
      and value <= 255
      and (digits.size == 1 or digits[0] != '0') {
    digits.size <= 3
  }
}
