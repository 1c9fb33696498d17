import ./node { Entry, Node }
import ./simulated_disk { SimulatedDisk }
import ./medium { Medium }

fn slot(name: Str, piece: u32 = 0) -> Slot { Slot { key: copy name.bytes, piece } }

fn leaf(slots: [Slot]) -> Node {
  Node { level: 0, entries: slots.map(each => Entry { slot: each, content: [] }) }
}

// Audits a root at page 2, which sends slots below "m" to page 3, and the rest to `right`.
fn audit_leaves(leaves: [Node], right: Int = 4, deleting: Slot? = none, swap: Swap? = none) -> Int {
  root = Node { level: 1, entries: [Entry.link(slot(""), 3), Entry.link(slot("m"), right)] }
  var pages: List<List<u8>> = [[], [], page.seal(2, root.encode())]
  for each in leaves { pages.push(page.seal(pages.size, each.encode())) }
  with Medium = SimulatedDisk(pages, 0) {
    count_records(Tree { root: 2, height: 2, page_count: pages.size }, deleting, swap)
  }
}

test "each kind of unsound tree is found" {
  (a, z) = (leaf([slot("a"), slot("a", 1)]), leaf([slot("z")]))
  expect audit_leaves([a, z]) == 2
  expect audit_leaves([a, z, z]) fails Damaged { page: 5, problem: :unused }
  expect audit_leaves([a, z], right: 3) fails Damaged { page: 3, problem: :misplaced }
  expect audit_leaves([a, z], right: 9) fails Damaged { page: 9, problem: :misplaced }
  expect audit_leaves([a, z], right: 2) fails Damaged { page: 2, problem: :misplaced }
  for wrong in [
    leaf([]),
    leaf([slot("b")]),
    leaf([slot("z"), slot("y")]),
    leaf([slot("z", 1)]),
    leaf([slot("z"), slot("z", 2)]),
  ] {
    expect audit_leaves([a, wrong]) fails Damaged { page: 4, problem: :misplaced }
  }
}

test "a swap excuses only its own gap, and its own empty leaf" {
  (a, merged) = (leaf([slot("a")]), Swap { unmerged: [] })
  cut = leaf([slot("z"), slot("z", 2), slot("z", 3)])
  expect audit_leaves([a, cut], deleting: slot("z", 2), swap: merged) == 2
  expect audit_leaves([a, leaf([])], swap: Swap { unmerged: [slot("z", 1)] }) == 1
  expect audit_leaves([a, leaf([])], swap: Swap { unmerged: [slot("a", 1)] }) fails Damaged {
    page: 4,
    ..,
  }

  expect audit_leaves([a, cut], deleting: slot("z", 2)) fails Damaged { page: 4, .. }
  for wrong in [leaf([slot("z", 2)]), leaf([slot("z"), slot("z", 1), slot("z", 2)])] {
    expect audit_leaves([a, wrong], deleting: slot("z", 2), swap: merged) fails Damaged {
      page: 4,
      ..,
    }
  }
}
