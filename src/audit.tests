import ./node { Entry, Node }
import ./simulated_disk { SimulatedDisk }
import ./medium { Medium }

fn slot(name: Str, piece: u32 = 0) -> Slot { Slot { key: copy name.bytes, piece } }

fn leaf(slots: [Slot]) -> Node {
  Node { level: 0, entries: slots.map(each => Entry { slot: each, content: [] }) }
}

// Audits a root at page 2, which sends slots below "m" to page 3, and the rest to `right`.
fn audit_leaves(leaves: [Node], right: Int = 4) -> Int {
  root = Node { level: 1, entries: [Entry.link(slot(""), 3), Entry.link(slot("m"), right)] }
  var pages: List<List<u8>> = [[], [], page.seal(2, root.encode())]
  for each in leaves { pages.push(page.seal(pages.size, each.encode())) }
  with Medium = SimulatedDisk(pages, 0) {
    count_records(Tree { root: 2, height: 2, page_count: pages.size })
  }
}

test "each kind of unsound tree is found" {
  (a, z) = (leaf([slot("a"), slot("a", 1)]), leaf([slot("z")]))
  expect audit_leaves([a, z]) == 2
  expect audit_leaves([a, z, z]) fails Damaged { page: 5, problem: :unused }
  expect audit_leaves([a, z], right: 3) fails Damaged { page: 3, problem: :misplaced }
  expect audit_leaves([a, z], right: 9) fails Damaged { page: 9, problem: :misplaced }
  expect audit_leaves([a, z], right: 2) fails Damaged { page: 2, problem: :misplaced }
  for wrong in [
    leaf([]),
    leaf([slot("b")]),
    leaf([slot("z"), slot("y")]),
    leaf([slot("z", 1)]),
    leaf([slot("z"), slot("z", 2)]),
  ] {
    expect audit_leaves([a, wrong]) fails Damaged { page: 4, problem: :misplaced }
  }
}
