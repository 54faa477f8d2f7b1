// Stand-ins for IP addresses, made as in Crypto-PAn: each bit is flipped or not, by a keyed hash of
// the bits before it. Addresses that begin alike get the same flips up to their first difference.
import addr { Addr }
import siphash

pub type Key = [u8; 16]

type Bit = u8 where it <= 1

pub fn stand_in(key: Key, original: Addr) -> Addr {
  bits = bits_of(original)
  from_bits(List<Bit>.filled_by(bits.size, i => bits[i] ^ flip_after(key, bits[..i])))
}

// Every address is the stand-in of exactly one other, so nothing has to be saved to find it.
pub fn original(key: Key, disguised: Addr) -> Addr {
  var bits = List<Bit>()
  for bit in bits_of(disguised) { bits.push(bit ^ flip_after(key, bits)) }
  from_bits(bits)
}

fn flip_after(key: Key, prefix: [Bit]) -> Bit { u8(siphash.siphash(key, prefix) & 1) }

// Returns 32 or 128 bits, with the leading one first.
fn bits_of(address: Addr) -> List<Bit> {
  match address {
    :v4(word) => bits_of_word(word, 32)
    :v6(high, low) => bits_of_word(high, 64) + bits_of_word(low, 64)
  }
}

fn from_bits(bits: [Bit]) -> Addr {
  require bits.size == 32 or bits.size == 128

  if bits.size == 32 {
    :v4(u32(word_of(bits)))
  } else {
    :v6(word_of(bits[..64]), word_of(bits[64..]))
  }
}

fn bits_of_word(word: u64, size: Int) -> List<Bit> {
  require 0 <= size <= 64

  List<Bit>.filled_by(size, i => u8((word >> (size - 1 - i)) & 1))
}

fn word_of(bits: [Bit]) -> u64 {
  require bits.size <= 64

  var word: u64 = 0
  for bit in bits { word = (word <<% 1) | bit }
  word
}
