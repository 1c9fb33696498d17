// Reads a batch, which has a line for each edit:
//
//     put KEY VALUE
//     delete KEY
//
// The value is the rest of the line. Blank lines are skipped.
import ./escapes
import ./node { Key }
import ./store { Edit }

pub data BadLine { number: Int, problem: Text }

pub fn parse(input: [u8]) -> List<Edit> {
  var edits = List<Edit>()
  for index, line in input.lines() {
    if line.is_empty() { continue }
    parsed = parse_edit(line) catch e { fail BadLine { number: index + 1, problem: e.message } }
    edits.push(parsed else fail BadLine { number: index + 1, problem: expected_forms })
  }

  // A pipe looks finished even if its writer was killed, and half a key may name another record.
  if input.last() is some(byte) and byte != '\n' {
    fail BadLine {
      number: input.lines().size,
      problem: "it has no line end, so it may be cut short",
    }
  }

  edits
}

const expected_forms = "expected `put KEY VALUE` or `delete KEY`"

fn parse_edit(line: [u8]) -> Edit? {
  (verb, operands) = line.cut(' ')
  (key, value) = (try operands).cut(' ')
  if verb == "put".bytes {
    return :put(escapes.parse_key(key), escapes.unescape(try value))
  }

  if verb == "delete".bytes and value is none { return :delete(escapes.parse_key(key)) }
  none
}

// Returns the record that these edits delete, if that's all that they come to.
pub fn sole_deletion(edits: [Edit]) -> Key? {
  :delete(key) = try edits.last() else return none
  if edits.all(each => each.key() == key) { key } else { none }
}
