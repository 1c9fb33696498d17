// Finds the records that a batch may evict, in the order that they're to go: by the first prefix
// that they match, and then by key. It only reads as far as it's asked to.
import ./tree { Listing, Tree }

pub type Prefix = List<u8> where it.size > 0

pub type Queue {
  pub readonly prefixes: List<Prefix>,
  pub readonly spared: Set<List<u8>>,        // the keys that the batch names
  pub readonly records: List<Listing> = [],  // the front of the order, as far as it has been read
  prefixes_done: Size = 0,
}
  claim every record in @records {
    has_prefix(record.key, @prefixes) and not @spared.has(record.key)
  }

pub spec fn has_prefix(key: [u8], prefixes: [Prefix]) -> Bool {
  any prefix in prefixes { key.starts_with(prefix) }
}

pub fn Queue.new(take prefixes: List<Prefix>, take spared: Set<List<u8>>) -> Queue {
  Queue { prefixes, spared }
}

// Adds records until their keys and values come to this many more bytes, or there are no more.
pub fn Queue.read_more(edit self, from: Tree, bytes: Int) {
  claim @records.starts_with(old @records)
  claim @prefixes == old @prefixes and identical(@spared, old @spared)

  var left = bytes
  while left > 0 and @prefixes_done < @prefixes.size {
    prefix = copy @prefixes[@prefixes_done]
    from.each_readable(prefix, @next_key(prefix), record => {
      if @rank(record.key) == @prefixes_done and not @spared.has(record.key) {
        left -= record.key.size + record.size
        @records.push(record)
      }

      left > 0
    })

    if left > 0 { @prefixes_done += 1 }
  }
}

// The position of the first prefix that the key matches.
fn Queue.rank(self, key: [u8]) -> Int? { @prefixes.find_where(prefix => key.starts_with(prefix)) }

// The least key with the current prefix that hasn't been looked at.
fn Queue.next_key(self, prefix: Prefix) -> List<u8> {
  if @records.last() is some(last) and @rank(last.key) == @prefixes_done {
    last.key + [0]
  } else {
    prefix
  }
}
