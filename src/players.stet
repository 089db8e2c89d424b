// Players, and the secret keys that let them come back under the same name.
import codec
import sha256
import ./arrangements { Points }

pub const max_name_size = 16

// Other players see a name, so it has nothing that could pass for other text or steer a terminal.
pub type Name = Text where is_name(it)

fn is_name(text: Str) -> Bool {
  1 <= text.size <= max_name_size and text.bytes.all(byte => byte is 'a'..='z' | '0'..='9')
}

// Only a key's hash is saved, so a copy of the data doesn't let anyone play as someone else.
pub type KeyHash = [u8; 32]

pub data Player { key_hash: KeyHash, points: Points = 0 }

pub fn new_key() -> Text { codec.hex(Random.bytes(16)) }

pub fn hash_key(key: Str) -> KeyHash { sha256.sha256(key) }

pub fn Player.has_key(self, key: Str) -> Bool {
  claim result == (@key_hash == sha256.sha256(key))

  sha256.constant_time_eq(@key_hash, hash_key(key))
}
