part of addresses

proof fn flips_keep_prefixes(cipher: Cipher, a: [Bit], b: [Bit], x: [Bit], y: [Bit], count: Size) {
  require is_flipped(cipher, a, x), is_flipped(cipher, b, y), count <= min(a.size, b.size)
  claim (x[..count] == y[..count]) == (a[..count] == b[..count])

  if count > 0 { flips_keep_prefixes(cipher, a, b, x, y, count - 1) }
}

proof fn same_bits_same_address(a: Addr, b: Addr) {
  require bit_count(a) == bit_count(b)
  require every i in 0..bit_count(a) { bit_at(a, i) == bit_at(b, i) }
  claim a == b

  match (a, b) {
    (:v4(x), :v4(y)) => {
      prove every k in 0..32 { bit_at(a, 31 - k) == bit_at(b, 31 - k) }
    }
    (:v6(x_high, x_low), :v6(y_high, y_low)) => {
      prove every k in 0..64 { has_bit(x_high, k) == has_bit(y_high, k) }
      prove every k in 0..64 { has_bit(x_low, k) == has_bit(y_low, k) }
    }
    else => {}
  }
}

proof fn loopback_is_not_flipped(cipher: Cipher, address: Addr) {
  require cipher.keeps_loopback
  claim if is_loopback(address) { stand_in(cipher, address) == address }

  if is_loopback(address) {
    spec bits = bits_of(address)
    prove every i in 0..bits.size { leads_to_loopback(bits[..i]) }
    same_bits_same_address(stand_in(cipher, address), address)
  }
}
