// A secret key for SipHash.

pub type Key = [u8; 16]

pub fn random_key() -> Key {
  var key: Key = [0; 16]
  for i, byte in Random.bytes(16) { key[i] = byte }
  key
}
