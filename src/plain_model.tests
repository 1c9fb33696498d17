// What a store should hold and do, worked out from a plain Map. It calls none of the engine.
import ./node { Key }
import ./store { Edit, Terms }

pub type Records = Map<Key, List<u8>>

pub fn after(take model: Records, edits: [Edit]) -> Records {
  for step in edits {
    match step {
      :put(name, bytes) => model[name] = bytes
      :delete(name) => _ = model.swap_remove(name)
    }
  }

  model
}

pub fn without(model: Records, names: [Key]) -> Records {
  after(model, names.map(name => Edit.delete(name)))
}

// A swap is a lone put of up to 4,096 bytes that shortens a value.
pub fn is_swap(model: Records, edits: [Edit]) -> Bool {
  edits is [:put(name, bytes)]
    and bytes.size <= 4096
    and model.get(name) is some(had)
    and bytes.size < had.size
}

// Records go by the first prefix that they match, and then by key. Those that the edits name stay.
pub fn eviction_order(model: Records, edits: [Edit], terms: Terms) -> List<Key> {
  var order = List<Key>()
  for prefix in terms.expendable {
    for name in model.keys().sorted() {
      is_named = edits.any(step => step.key() == name)
      if name.starts_with(prefix) and not is_named { order.push_unique(name) }
    }
  }

  order
}
