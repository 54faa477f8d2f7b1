const sample_key: Key = [1, 2, 3, 4, 5, 6, 7, 8, 9, 10, 11, 12, 13, 14, 15, 16]

fn binary(address: Addr) -> Text { address.bytes().map(byte => byte.to_radix(2, 8)).join("") }

fn shared_leading_bits(a: Addr, b: Addr) -> Int {
  (x, y) = (binary(a), binary(b))
  var count = 0
  while count < min(x.size, y.size) and x[count] == y[count] { count += 1 }
  count
}

fn keeps_shared_bits(cipher: Cipher, a: Addr, b: Addr) -> Bool {
  shared_leading_bits(stand_in(cipher, a), stand_in(cipher, b)) == shared_leading_bits(a, b)
}

test "any two stand-ins share as many leading bits as their originals" (
  cipher: Cipher,
  a: Addr,
  b: Addr,
) {
  expect keeps_shared_bits(cipher, a, b)
}

test "so do neighbors, whichever bit they differ in" (
  cipher: Cipher,
  word: u32,
  high: u64,
  low: u64,
) {
  for i in 0..32 {
    expect keeps_shared_bits(cipher, :v4(word), :v4(word ^ (u32(1) << i)))
  }

  for i in 0..64 {
    expect keeps_shared_bits(cipher, :v6(high, low), :v6(high ^ (u64(1) << i), low))
    expect keeps_shared_bits(cipher, :v6(high, low), :v6(high, low ^ (u64(1) << i)))
  }
}

test "a stand-in, as it's printed, leads back to its original" (cipher: Cipher, address: Addr) {
  printed = addr.parse("{stand_in(cipher, address)}") else panic("it isn't an address")
  expect original(cipher, printed) == address
}

fn numbered(i: Int, keeps_loopback: Bool) -> Cipher { Cipher { key: [u8(i); 16], keeps_loopback } }

test "each bit is flipped under about half of all keys" {
  results =
    List.filled_by(200, i => binary(stand_in(numbered(i, keeps_loopback: false), :v6(0, 0))))
  for position in 0..128 {
    expect 70 < results.count(bits => bits[position] == '1') < 130
  }
}

// If this changes, every reviewer's stand-ins change with it.
test "stand-ins are the same in every release" {
  expect "{stand_in(Cipher { key: sample_key, keeps_loopback: false }, :v4(0x0a000001))}"
    == "154.39.158.192"
  expect "{stand_in(Cipher { key: sample_key, keeps_loopback: true }, :v4(0x0a000001))}"
    == "10.39.158.192"
}

// ## Loopback

fn parsed(text: Str) -> Addr { addr.parse(text) else panic("it isn't an address") }

test "a loopback address is its own stand-in, and its neighbors keep their distance from it" (
  key: Key,
  host: u32,
) {
  cipher = Cipher { key, keeps_loopback: true }
  word = (u32(127) << 24) | (host >> 8)
  for address in [Addr.v4(word), :v6(0, 1)] {
    expect stand_in(cipher, address) == address and original(cipher, address) == address
  }

  for i in 0..32 {
    expect keeps_shared_bits(cipher, :v4(word), :v4(word ^ (u32(1) << i)))
  }

  for i in 0..64 {
    expect keeps_shared_bits(cipher, :v6(0, 1), :v6(u64(1) << i, 1))
    expect keeps_shared_bits(cipher, :v6(0, 1), :v6(0, 1 ^ (u64(1) << i)))
  }
}

test "any other address keeps only what it shares with loopback, and one more bit" {
  for (text, kept) in [
    ("128.0.0.1", 1),
    ("100.64.0.1", 4),
    ("10.0.0.1", 5),
    ("126.255.255.255", 8),
    ("0.0.0.0", 32),
    ("fe80::1", 1),
    ("2001:db8::1", 3),
    ("7f00:1::", 32),
    ("::ffff:127.0.0.1", 81),
    ("::2", 127),
    ("::", 128),
  ] {
    bits = binary(parsed(text))
    results =
      List.filled_by(200, i => binary(stand_in(numbered(i, keeps_loopback: true), parsed(text))))
    for position in 0..bits.size {
      flips = results.count(result => result[position] != bits[position])
      expect if position < kept { flips == 0 } else { 70 < flips < 130 }
    }
  }
}
