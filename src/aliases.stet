// A reviewer's stand-in for a name, such as "lusab-babad". The broker gives each name one number
// (numbering.stet). The reviewer's key shuffles those numbers, and the result is spelled in
// syllables.
import siphash
import ./keys { Key }

pub const size = 11

pub fn alias(key: Key, number: u32) -> Text {
  claim is_alias(result)

  (high, low) = halves(shuffle(key, number))
  "{spell(high)}-{spell(low)}"
}

// Returns none if the text isn't shaped like an alias.
pub fn number_behind(key: Key, text: Str) -> u32? {
  if text.size != size or text[5] != '-' { return none }
  unshuffle(key, join(try read(text.bytes[..5]), try read(text.bytes[6..])))
}

// Five letters, a dash and five more.
pub spec fn is_alias(text: [u8]) -> Bool {
  text.size == 11 and every i, byte in text {
    if i == 5 { byte == '-' } else { byte is 'a'..='z' }
  }
}

// A lookup finds the number, so different numbers never share an alias.
pub proof fn number_is_found(key: Key, number: u32) {
  claim number_behind(key, alias(key, number)) == number

  unshuffle_undoes_shuffle(key, number)
}

// ## Shuffling

// This is a Feistel network of ten rounds, which are taken two at a time.
fn shuffle(key: Key, number: u32) -> u32 {
  mix(key, 8, mix(key, 6, mix(key, 4, mix(key, 2, mix(key, 0, number)))))
}

fn unshuffle(key: Key, shuffled: u32) -> u32 {
  unmix(key, 0, unmix(key, 2, unmix(key, 4, unmix(key, 6, unmix(key, 8, shuffled)))))
}

fn mix(key: Key, round: u8, number: u32) -> u32 {
  claim unmix(key, round, result) == number

  (high, low) = halves(number)
  mixed_high = high ^ mask(key, round, low)
  join(mixed_high, low ^ mask(key, round | 1, mixed_high))
}

fn unmix(key: Key, round: u8, mixed: u32) -> u32 {
  (mixed_high, mixed_low) = halves(mixed)
  low = mixed_low ^ mask(key, round | 1, mixed_high)
  join(mixed_high ^ mask(key, round, low), low)
}

proof fn unshuffle_undoes_shuffle(key: Key, number: u32) {
  claim unshuffle(key, shuffle(key, number)) == number
}

fn mask(key: Key, round: u8, half: u16) -> u16 {
  u16.wrap(siphash.siphash(key, [round, u8(half >> 8), u8.wrap(half)]))
}

fn halves(number: u32) -> (u16, u16) { (u16(number >> 16), u16.wrap(number)) }

fn join(high: u16, low: u16) -> u32 { (u32(high) << 16) | low }

// ## Spelling

// Sixteen bits are five letters, as in a "proquint".
const consonants: Str = "bdfghjklmnprstvz"
const vowels: Str = "aiou"

fn spell(half: u16) -> Text {
  claim result.size == 5 and read(result) == half
  claim every letter in result.bytes { letter is 'a'..='z' }

  var word = ""
  word.push(consonant(half / 4096))
  word.push(vowel(half / 1024 % 4))
  word.push(consonant(half / 64 % 16))
  word.push(vowel(half / 16 % 4))
  word.push(consonant(half % 16))
  word
}

fn read(word: [u8]) -> u16? {
  require word.size == 5

  first = try consonant_value(word[0])
  second = try vowel_value(word[1])
  third = try consonant_value(word[2])
  fourth = try vowel_value(word[3])
  fifth = try consonant_value(word[4])
  u16(first * 4096 + second * 1024 + third * 64 + fourth * 16 + fifth)
}

fn consonant(value: u16) -> u8 {
  require value < 16
  claim consonant_value(result) is some(found) and found == value

  consonants[value]
}

fn vowel(value: u16) -> u8 {
  require value < 4
  claim vowel_value(result) is some(found) and found == value

  vowels[value]
}

fn consonant_value(letter: u8) -> Int? { consonants.bytes.find(letter) }

fn vowel_value(letter: u8) -> Int? { vowels.bytes.find(letter) }
