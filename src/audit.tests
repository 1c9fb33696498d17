import ./node { Entry, Node }
import ./simulated_disk { SimulatedDisk }
import ./medium { Medium }

fn slot(name: Str, piece: u32 = 0) -> Slot { Slot { key: copy name.bytes, piece } }

fn leaf(slots: [Slot]) -> Node {
  Node { level: 0, entries: slots.map(each => Entry { slot: each, content: [] }) }
}

// Audits a root at page 2, which sends slots below "m" to page 3, and the rest to `right`.
fn audit_leaves(leaves: [Node], right: Int = 4, unfinished: Unfinished? = none) -> Int {
  root = Node { level: 1, entries: [Entry.link(slot(""), 3), Entry.link(slot("m"), right)] }
  var pages: List<List<u8>> = [[], [], page.seal(2, root.encode())]
  for each in leaves { pages.push(page.seal(pages.size, each.encode())) }
  with Medium = SimulatedDisk(pages, 0) {
    count_records(Tree { root: 2, height: 2, page_count: pages.size }, unfinished)
  }
}

test "each kind of unsound tree is found" {
  (a, z) = (leaf([slot("a"), slot("a", 1)]), leaf([slot("z")]))
  expect audit_leaves([a, z]) == 2
  expect audit_leaves([a, z, z]) fails Damaged { page: 5, problem: :unused }
  expect audit_leaves([a, z], right: 3) fails Damaged { page: 3, problem: :misplaced }
  expect audit_leaves([a, z], right: 9) fails Damaged { page: 9, problem: :misplaced }
  expect audit_leaves([a, z], right: 2) fails Damaged { page: 2, problem: :misplaced }
  for wrong in [
    leaf([]),
    leaf([slot("b")]),
    leaf([slot("z"), slot("y")]),
    leaf([slot("z", 1)]),
    leaf([slot("z"), slot("z", 2)]),
  ] {
    expect audit_leaves([a, wrong]) fails Damaged { page: 4, problem: :misplaced }
  }
}

test "a swap excuses only its own gap, and its own empty leaf" {
  (a, next) = (leaf([slot("a")]), slot("z", 2))
  cut = leaf([slot("z"), next, slot("z", 3)])
  expect audit_leaves([a, cut], unfinished: :swap(next, [])) == 2
  expect audit_leaves([a, leaf([])], unfinished: :swap(next, [slot("z", 1)])) == 1
  elsewhere = Unfinished.swap(next, [slot("a", 1)])
  expect audit_leaves([a, leaf([])], unfinished: elsewhere) fails Damaged { page: 4, .. }

  expect audit_leaves([a, cut], unfinished: :deletion(next)) fails Damaged { page: 4, .. }
  for wrong in [leaf([next]), leaf([slot("z"), slot("z", 1), next])] {
    expect audit_leaves([a, wrong], unfinished: :swap(next, [])) fails Damaged { page: 4, .. }
  }
}
