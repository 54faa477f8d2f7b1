const sample_key: Key = [1, 2, 3, 4, 5, 6, 7, 8, 9, 10, 11, 12, 13, 14, 15, 16]

fn binary(address: Addr) -> Text { address.bytes().map(byte => byte.to_radix(2, 8)).join("") }

fn shared_leading_bits(a: Addr, b: Addr) -> Int {
  (x, y) = (binary(a), binary(b))
  var count = 0
  while count < min(x.size, y.size) and x[count] == y[count] { count += 1 }
  count
}

fn keeps_shared_bits(key: Key, a: Addr, b: Addr) -> Bool {
  shared_leading_bits(stand_in(key, a), stand_in(key, b)) == shared_leading_bits(a, b)
}

test "any two stand-ins share as many leading bits as their originals" (
  key: Key,
  a: Addr,
  b: Addr,
) {
  expect keeps_shared_bits(key, a, b)
}

test "so do neighbors, whichever bit they differ in" (key: Key, word: u32, high: u64, low: u64) {
  for i in 0..32 {
    expect keeps_shared_bits(key, :v4(word), :v4(word ^ (u32(1) << i)))
  }

  for i in 0..64 {
    expect keeps_shared_bits(key, :v6(high, low), :v6(high ^ (u64(1) << i), low))
    expect keeps_shared_bits(key, :v6(high, low), :v6(high, low ^ (u64(1) << i)))
  }
}

test "a stand-in, as it's printed, leads back to its original" (key: Key, address: Addr) {
  printed = addr.parse("{stand_in(key, address)}") else panic("it isn't an address")
  expect original(key, printed) == address
}

test "each bit is flipped under about half of all keys" {
  results = List.filled_by(200, i => binary(stand_in([u8(i); 16], :v6(0, 0))))
  for position in 0..128 {
    expect 70 < results.count(bits => bits[position] == '1') < 130
  }
}

// If this changes, every reviewer's stand-ins change with it.
test "stand-ins are the same in every release" {
  expect "{stand_in(sample_key, :v4(0x0a000001))}" == "154.39.158.192"
}
