// Stand-ins for IP addresses, made as in Crypto-PAn: each bit is flipped or not, by a keyed hash of
// the bits before it. Addresses that begin alike get the same flips up to their first difference.
part proofs/addresses

import addr { Addr }
import siphash

pub type Key = [u8; 16]

type Bit = u8 where it <= 1

pub fn stand_in(key: Key, original: Addr) -> Addr {
  claim is_flipped(key, bits_of(original), bits_of(result))

  bits = bits_of(original)
  from_bits(List<Bit>.filled_by(bits.size, i => bits[i] ^ flip_after(key, bits[..i])))
}

// Every address is the stand-in of exactly one other, so nothing has to be saved to find it.
pub fn original(key: Key, disguised: Addr) -> Addr {
  claim is_flipped(key, bits_of(result), bits_of(disguised))

  flipped = bits_of(disguised)
  var bits = List<Bit>()
  for i, bit in flipped {
    invariant is_flipped(key, bits, flipped[..i])

    bits.push(bit ^ flip_after(key, bits))
  }

  from_bits(bits)
}

fn flip_after(key: Key, prefix: [Bit]) -> Bit { u8(siphash.siphash(key, prefix) & 1) }

// Returns 32 or 128 bits, with the leading one first.
fn bits_of(address: Addr) -> List<Bit> {
  claim result.size == bit_count(address)
  claim every i in 0..result.size { (result[i] == 1) == bit_at(address, i) }

  match address {
    :v4(word) => bits_of_word(word, 32)
    :v6(high, low) => bits_of_word(high, 64) + bits_of_word(low, 64)
  }
}

fn from_bits(bits: [Bit]) -> Addr {
  require bits.size == 32 or bits.size == 128
  claim bits_of(result) == bits

  if bits.size == 32 {
    :v4(u32(word_of(bits)))
  } else {
    :v6(word_of(bits[..64]), word_of(bits[64..]))
  }
}

fn bits_of_word(word: u64, size: Int) -> List<Bit> {
  require 0 <= size <= 64
  claim result.size == size
  claim every i in 0..size { (result[i] == 1) == has_bit(word, size - 1 - i) }

  List<Bit>.filled_by(size, i => u8((word >> (size - 1 - i)) & 1))
}

fn word_of(bits: [Bit]) -> u64 {
  require bits.size <= 64
  claim every i in 0..bits.size { (bits[i] == 1) == has_bit(result, bits.size - 1 - i) }

  var word: u64 = 0
  for i, bit in bits {
    invariant every k in 0..64 {
      has_bit(word, k) == (bits.size - i <= k < bits.size and bits[bits.size - 1 - k] == 1)
    }

    word |= if bit == 1 { u64(1) <<% (bits.size - 1 - i) } else { 0 }
  }

  word
}

// ## The rules

spec fn bit_count(address: Addr) -> Int {
  if address is :v4(_) { 32 } else { 128 }
}

// Counts from the leading bit.
spec fn bit_at(address: Addr, i: Int) -> Bool {
  match address {
    :v4(word) => has_bit(word, 31 - i)
    :v6(high, low) => if i < 64 { has_bit(high, 63 - i) } else { has_bit(low, 127 - i) }
  }
}

pub spec fn share_leading_bits(a: Addr, b: Addr, count: Int) -> Bool {
  count <= min(bit_count(a), bit_count(b)) and every i in 0..count { bit_at(a, i) == bit_at(b, i) }
}

// Two replaced addresses share exactly as many leading bits as the originals did.
pub proof fn prefixes_are_kept(key: Key, a: Addr, b: Addr, count: Size) {
  claim share_leading_bits(stand_in(key, a), stand_in(key, b), count)
    == share_leading_bits(a, b, count)

  if count <= min(bit_count(a), bit_count(b)) {
    flips_keep_prefixes(
      key,
      bits_of(a),
      bits_of(b),
      bits_of(stand_in(key, a)),
      bits_of(stand_in(key, b)),
      count,
    )
  }
}

// A lookup finds the original, so different addresses never share a stand-in.
pub proof fn original_is_found(key: Key, address: Addr) {
  claim original(key, stand_in(key, address)) == address

  spec disguised = stand_in(key, address)
  spec found = original(key, disguised)
  flips_keep_prefixes(
    key,
    bits_of(found),
    bits_of(address),
    bits_of(disguised),
    bits_of(disguised),
    bit_count(address),
  )
  same_bits_same_address(found, address)
}

spec fn is_flipped(key: Key, plain: [Bit], flipped: [Bit]) -> Bool {
  flipped.size == plain.size
    and every i in 0..plain.size { flipped[i] == plain[i] ^ flip_after(key, plain[..i]) }
}
