// Stand-ins for IP addresses, made as in Crypto-PAn: each bit is flipped or not, by a keyed hash of
// the bits before it. Addresses that begin alike get the same flips up to their first difference.
part proofs/addresses

import addr { Addr }
import siphash
import ./keys { Key }

// If it keeps loopback, each loopback address is its own stand-in, and so is no other's.
pub data Cipher { key: Key, keeps_loopback: Bool }

type Bit = u8 where it <= 1

pub fn stand_in(cipher: Cipher, original: Addr) -> Addr {
  claim is_flipped(cipher, bits_of(original), bits_of(result))

  bits = bits_of(original)
  from_bits(List<Bit>.filled_by(bits.size, i => bits[i] ^ flip_after(cipher, bits[..i])))
}

// Every address is the stand-in of exactly one other, so nothing has to be saved to find it.
pub fn original(cipher: Cipher, disguised: Addr) -> Addr {
  claim is_flipped(cipher, bits_of(result), bits_of(disguised))

  flipped = bits_of(disguised)
  var bits = List<Bit>()
  for i, bit in flipped {
    invariant is_flipped(cipher, bits, flipped[..i])

    bits.push(bit ^ flip_after(cipher, bits))
  }

  from_bits(bits)
}

// Just passing loopback through would leave it the stand-in of some other address too. With no flip
// on the way to it, every address still has a stand-in of its own, and prefixes are still kept.
fn flip_after(cipher: Cipher, prefix: [Bit]) -> Bit {
  if cipher.keeps_loopback and leads_to_loopback(prefix) { return 0 }
  u8(siphash.siphash(cipher.key, prefix) & 1)
}

const loopback_network: [Bit] = [0, 1, 1, 1, 1, 1, 1, 1]  // 127

// Whether "::1" or an address in 127.0.0.0/8 begins with these bits, and has more after them.
fn leads_to_loopback(prefix: [Bit]) -> Bool {
  prefix.all(bit => bit == 0)
    or (prefix.size < 32 and loopback_network.starts_with(prefix.first_items(8)))
}

// Returns 32 or 128 bits, with the leading one first.
fn bits_of(address: Addr) -> List<Bit> {
  claim result.size == bit_count(address)
  claim every i in 0..result.size { (result[i] == 1) == bit_at(address, i) }

  match address {
    :v4(word) => bits_of_word(word, 32)
    :v6(high, low) => bits_of_word(high, 64) + bits_of_word(low, 64)
  }
}

fn from_bits(bits: [Bit]) -> Addr {
  require bits.size == 32 or bits.size == 128
  claim bits_of(result) == bits

  if bits.size == 32 {
    :v4(u32(word_of(bits)))
  } else {
    :v6(word_of(bits[..64]), word_of(bits[64..]))
  }
}

fn bits_of_word(word: u64, size: Int) -> List<Bit> {
  require 0 <= size <= 64
  claim result.size == size
  claim every i in 0..size { (result[i] == 1) == has_bit(word, size - 1 - i) }

  List<Bit>.filled_by(size, i => u8((word >> (size - 1 - i)) & 1))
}

fn word_of(bits: [Bit]) -> u64 {
  require bits.size <= 64
  claim every i in 0..bits.size { (bits[i] == 1) == has_bit(result, bits.size - 1 - i) }

  var word: u64 = 0
  for i, bit in bits {
    invariant every k in 0..64 {
      has_bit(word, k) == (bits.size - i <= k < bits.size and bits[bits.size - 1 - k] == 1)
    }

    word |= if bit == 1 { u64(1) <<% (bits.size - 1 - i) } else { 0 }
  }

  word
}

// ## The rules

spec fn bit_count(address: Addr) -> Int {
  if address is :v4(_) { 32 } else { 128 }
}

// Counts from the leading bit.
spec fn bit_at(address: Addr, i: Int) -> Bool {
  match address {
    :v4(word) => has_bit(word, 31 - i)
    :v6(high, low) => if i < 64 { has_bit(high, 63 - i) } else { has_bit(low, 127 - i) }
  }
}

pub spec fn share_leading_bits(a: Addr, b: Addr, count: Int) -> Bool {
  count <= min(bit_count(a), bit_count(b)) and every i in 0..count { bit_at(a, i) == bit_at(b, i) }
}

// Two replaced addresses share exactly as many leading bits as the originals did.
pub proof fn prefixes_are_kept(cipher: Cipher, a: Addr, b: Addr, count: Size) {
  claim share_leading_bits(stand_in(cipher, a), stand_in(cipher, b), count)
    == share_leading_bits(a, b, count)

  if count <= min(bit_count(a), bit_count(b)) {
    flips_keep_prefixes(
      cipher,
      bits_of(a),
      bits_of(b),
      bits_of(stand_in(cipher, a)),
      bits_of(stand_in(cipher, b)),
      count,
    )
  }
}

// A lookup finds the original, so different addresses never share a stand-in.
pub proof fn original_is_found(cipher: Cipher, address: Addr) {
  claim original(cipher, stand_in(cipher, address)) == address

  spec disguised = stand_in(cipher, address)
  spec found = original(cipher, disguised)
  flips_keep_prefixes(
    cipher,
    bits_of(found),
    bits_of(address),
    bits_of(disguised),
    bits_of(disguised),
    bit_count(address),
  )
  same_bits_same_address(found, address)
}

pub spec fn is_loopback(address: Addr) -> Bool {
  match address {
    :v4(word) => 0x7f00_0000 <= word <= 0x7fff_ffff
    :v6(high, low) => high == 0 and low == 1
  }
}

// A loopback address is its own stand-in, and no other address is ever sent as a loopback one.
pub proof fn loopback_is_kept(cipher: Cipher, address: Addr) {
  require cipher.keeps_loopback
  claim if is_loopback(address) { stand_in(cipher, address) == address }
  claim is_loopback(stand_in(cipher, address)) == is_loopback(address)

  loopback_is_not_flipped(cipher, address)  // the first claim

  // A loopback stand-in is also that of itself, and a stand-in has only one original.
  loopback_is_not_flipped(cipher, stand_in(cipher, address))
  original_is_found(cipher, address)
}

spec fn is_flipped(cipher: Cipher, plain: [Bit], flipped: [Bit]) -> Bool {
  flipped.size == plain.size
    and every i in 0..plain.size { flipped[i] == plain[i] ^ flip_after(cipher, plain[..i]) }
}
