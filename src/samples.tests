// Records for the tests of several modules.
import random
import ./node { Key }

// Long keys make a tall tree out of a few records.
pub type KeyLength = short | medium | longest

pub fn key(id: Int, length: KeyLength = :short) -> Key {
  size = match length {
    :short => 6
    :medium => 200
    :longest => node.max_key_size
  }

  id.zero_pad(6).pad_end(size, '.').into_bytes()
}

pub fn value(size: Size, seed: Int = 0) -> List<u8> {
  var rng = random.new(seed)
  rng.bytes(size)
}
