// How keys and values are spelled in commands, batches and listings. A backslash starts `\\`, `\n`,
// `\t`, or `\xNN` for any byte.
import codec
import ./expendable { Prefix }
import ./node { Key }

pub table SpellingError | message: Str {
  bad_escape            | `a backslash has to start \\, \n, \t or \xNN`
  bad_key_size          | node.key_rule
  empty_prefix          | "a prefix to evict can't be empty"
}

pub fn unescape(text: [u8]) -> List<u8> {
  var bytes = List<u8>(), rest = text
  loop {
    (plain, escaped) = rest.cut('\\')
    bytes.extend(plain)
    tail = escaped else return bytes
    (byte, size) = read_escape(tail) else fail SpellingError.bad_escape
    bytes.push(byte)
    rest = tail[size..]
  }
}

// Returns the byte that the text after a backslash stands for, and how much of the text that took.
fn read_escape(text: [u8]) -> (u8, Int)? {
  match try text.first() {
    '\\' => ('\\', 1)
    'n' => ('\n', 1)
    't' => ('\t', 1)
    'x' => (u8(try (try text.slice(1, 3)).parse_digits(16)), 3)
    else => none
  }
}

pub fn parse_key(text: [u8]) -> Key { Key.of(unescape(text)) else fail SpellingError.bad_key_size }

pub fn parse_prefix(text: [u8]) -> Prefix {
  Prefix.of(unescape(text)) else fail SpellingError.empty_prefix
}

// Spells a key as one word that's safe to print.
pub fn spell(key: [u8]) -> Text {
  var word = "", at = 0
  while at < key.size {
    if key.decode_char(at) is some((char, size)) and is_plain(char) {
      word.push_char(char)
      at += size
    } else {
      word.add("\\x{codec.hex(key[at..at + 1])}")
      at += 1
    }
  }

  word
}

fn is_plain(char: Char) -> Bool {
  char != '\\' and not char.is_space() and not char.is_unsafe_to_print()
}

test "any key is spelled as one word that reads back" (key: Key) {
  expect parse_key(spell(key)) == key
  expect spell(key).bytes.all(byte => byte > ' ')
}

expect spell("Ọjọ́ àìkú\n") == `Ọjọ́\x20àìkú\x0a`
expect unescape(`a\\b\n\t\x41`) == "a\\b\n\tA".bytes
expect unescape(each(`\`, `\q`, `\x4`, `\x+4`)) fails :bad_escape
expect parse_key(each("", "k".repeat(513))) fails :bad_key_size
