// Rehearses edits to the tree in memory. It reads pages and never writes one, so the store can see
// what a batch needs before it decides whether to accept it.
import ./node { Entry, Key, Node, Slot }
import ./page { Damaged }
import ./tree { Tree }

pub type Draft {
  pub readonly tree: Tree,
  nodes: Map<Int, Node> = Map(),  // every node that has been read or made
  changed: Set<Int> = Set(),
  splits: Int = 0,
  latest: Slot? = none,  // the slot that was inserted last
}

pub data PageWrite { number: Int, body: List<u8> }

// The pages to write, and the tree that they make.
pub data Outcome { tree: Tree, writes: List<PageWrite>, splits: Int }

pub fn Draft.new(tree: Tree) -> Draft { Draft { tree } }

// Makes sure that the node is in `nodes`.
fn Draft.load(edit self, number: Int, level: Int) {
  if @nodes.get(number) is some(known) {
    if known.level != level { fail Damaged { page: number, problem: :misplaced } }
  } else {
    @nodes[number] = @tree.read_node(number, level)
  }
}

fn Draft.mark_changed(edit self, number: Int) {
  @tree.check_link(number)
  @changed.add(number)
}

fn Draft.add_node(edit self, take added: Node) -> Int {
  number = @tree.page_count
  @tree.page_count += 1
  @nodes[number] = added
  @mark_changed(number)
  number
}

pub fn Draft.put(edit self, key: Key, value: [u8]) {
  size = node.piece_size(key)
  piece_count = max(value.size.ceil_div(size), 1)  // An empty value has one empty piece.
  for piece in 0..piece_count {
    content = value[piece * size..].first_items(size)
    @insert(Entry { slot: Slot { key, piece: u32(piece) }, content: copy content })
  }
}

// What an insertion did to a node, which its parent then has to deal with. If the node has to
// split, it should keep its first `keep` entries.
type Effect = same_size | grew(keep: Int)

fn Draft.insert(edit self, take entry: Entry) {
  root = @tree.root
  effect = @insert_below(root, @tree.height - 1, entry, is_last: true)
  if effect is :grew(keep) and not @nodes[root].fits() {
    entries: List<Entry> = [Entry.link(node.blank_slot(), root)]
    @tree.root = @add_node(Node { level: u8(@tree.height), entries })
    @tree.height += 1
    @split_child(@tree.root, 0, keep)
  }
}

// `is_last` says that the node is on the tree's right edge.
fn Draft.insert_below(
  edit self,
  number: Int,
  level: Int,
  take entry: Entry,
  is_last: Bool,
) -> Effect {
  @load(number, level)
  if level == 0 { return @insert_in_leaf(number, entry, is_last) }

  position = @nodes[number].route(entry.slot)
  child = @nodes[number].entries[position].child()
  is_child_last = is_last and position == @nodes[number].entries.size - 1
  match @insert_below(child, level - 1, entry, is_child_last) {
    :grew(keep) if not @nodes[child].fits() => {
      @split_child(number, position, keep)
      :grew(if keep > 0 { position + 2 } else { 0 })
    }
    :grew(_) | :same_size => :same_size
  }
}

fn Draft.insert_in_leaf(edit self, number: Int, take entry: Entry, is_last: Bool) -> Effect {
  @mark_changed(number)
  edit leaf = @nodes[number]
  position = leaf.position(entry.slot)
  if leaf.has_at(position, entry.slot) {
    leaf.entries[position] = entry
    return :grew(0)
  }

  // When entries arrive in order, splitting after the latest leaves full pages behind. Splitting
  // in the middle would leave them half empty.
  is_in_order = (is_last and position == leaf.entries.size)
    or (position > 0 and @latest == leaf.entries[position - 1].slot)
  @latest = entry.slot
  leaf.entries.insert(position, entry)
  :grew(if is_in_order { position + 1 } else { 0 })
}

// The child is already marked as changed, since it has just grown.
fn Draft.split_child(edit self, parent: Int, position: Int, keep: Int) {
  child = @nodes[parent].entries[position].child()
  (bound, right) = @nodes[child].split(keep)
  link = Entry.link(bound, @add_node(right))
  @nodes[parent].entries.insert(position + 1, link)
  @mark_changed(parent)
  @splits += 1
}

pub fn Draft.finish(take self) -> Outcome {
  var writes = List<PageWrite>()
  for number in @changed {
    finished = @nodes.swap_remove(number) else panic("a changed node is in memory")
    writes.push(PageWrite { number, body: finished.encode() })
  }

  Outcome { tree: @tree, writes, splits: @splits }
}
