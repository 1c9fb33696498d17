// Rehearses edits to the tree in memory. It reads pages and never writes one, so the store can see
// what a batch needs before it decides whether to accept it.
part draft_moves

import ./node { Entry, Key, Node, Slot }
import ./page { Damaged, PageWrite }
import ./reservation { removal_cost }
import ./tree { Tree }

pub type Draft {
  pub readonly tree: Tree,
  nodes: Map<Int, Node> = Map(),  // every node that has been read or made
  changed: Set<Int> = Set(),
  holes: List<Int> = [],  // pages that the tree no longer uses
  splits: Int = 0,
  latest: Slot? = none,  // the slot that was inserted last

  // A bad sector can take seconds to fail, and each merge beside it would try it again.
  unreadable: Set<Int> = Set(),
  survey: Survey? = none,  // only made while the holes are being closed
}

// The pages to write, and the tree that they make.
pub data Outcome { tree: Tree, writes: List<PageWrite>, splits: Int }

pub fn Draft.new(tree: Tree) -> Draft { Draft { tree } }

// The most pages that finishing now could overwrite. Filling a hole overwrites it, and the parent
// of the page that moves there.
pub fn Draft.cost(self) -> Int { @changed.size + 2 * @holes.size }

pub fn Draft.pages_freed(self) -> Int { @holes.size }

// Makes sure that the node is in `nodes`.
fn Draft.load(edit self, number: Int, level: Int) {
  if @nodes.get(number) is some(known) {
    known.check_level(number, level)
    return
  }

  if @unreadable.has(number) { fail Damaged { page: number, problem: :unreadable } }
  @nodes[number] = @tree.read_node(number, level) catch Damaged(damage) {
    if damage.problem == :unreadable { @unreadable.add(number) }
    fail damage
  }
}

// This is for a node that an edit can do without, if it's damaged.
fn Draft.can_load(edit self, number: Int, level: Int) -> Bool {
  @load(number, level) catch Damaged(_) { return false }
  true
}

fn Draft.add_node(edit self, take added: Node) -> Int {
  if @holes.is_empty() {
    @holes.push(@tree.page_count)
    @tree.page_count += 1
  }

  number = @holes.remove(@holes.size - 1)
  @nodes[number] = added
  @changed.add(number)
  number
}

fn Draft.take_node(edit self, number: Int) -> Node {
  _ = @changed.swap_remove(number)
  @nodes.swap_remove(number) else panic("a node is loaded before it's taken")
}

fn Draft.release(edit self, number: Int) -> Node {
  @holes.push(number)
  @take_node(number)
}

pub fn Draft.put(edit self, key: Key, value: [u8]) {
  piece_count = node.piece_count(key, value)
  for piece in 0..piece_count { @insert(Entry.piece_of(key, value, piece)) }
  @remove_from(key, piece_count)  // The old value may have been longer.
}

// Writes a shorter value over the start of a record, and takes out the piece after it, so that the
// record ends there. Returns whether there was such a piece. It only changes the leaves that those
// are in, and leaves it to `merge_at` to free any of them.
pub fn Draft.shorten(edit self, key: Key, value: [u8]) -> Bool {
  proved require @cost() == 0
  claim @tree == old @tree
  claim if succeeds {
    @cost() <= if @tree.height == 1 { 1 } else { node.piece_count(key, value) + 1 }
  }

  piece_count = node.piece_count(key, value)
  for piece in 0..piece_count {
    invariant @tree == old @tree and @holes.is_empty() and @changed.size <= piece
    invariant if @tree.height == 1 {
      @changed.is_empty() or (@changed.size == 1 and @changed.has(@tree.root))
    }

    @overwrite(Entry.piece_of(key, value, piece))
  }

  gap = Slot { key, piece: u32(piece_count) }
  @remove_from_leaf(@load_leaf(gap), gap)
}

// Only an old value's last piece isn't full, so a shorter value's pieces all fit in its places.
fn Draft.overwrite(edit self, take entry: Entry) {
  number = @load_leaf(entry.slot)
  edit leaf = @nodes[number]
  position = leaf.position(entry.slot)
  if not leaf.has_at(position, entry.slot)
      or leaf.entries[position].content.size < entry.content.size {
    fail Damaged { page: number, problem: :malformed }
  }

  leaf.entries[position] = entry
  @changed.add(number)
}

// Returns the leaf that the slot belongs in.
fn Draft.load_leaf(edit self, slot: Slot) -> Int {
  claim @tree == old @tree and identical(@changed, old @changed) and @holes == old @holes
  claim if succeeds { @nodes.get(result) is some(leaf) and leaf.level == 0 }
  claim if succeeds and @tree.height == 1 { result == @tree.root }

  var number = @tree.root
  for level in reverse 1..@tree.height {
    @load(number, level)
    number = @nodes[number].entries[@nodes[number].route(slot)].child()
  }

  @load(number, 0)
  number
}

pub fn Draft.delete(edit self, key: Key) { @remove_from(key, 0) }

fn Draft.remove_from(edit self, key: Key, first_piece: Int) {
  var slot = Slot { key, piece: u32(first_piece) }
  while @remove(slot) {
    decreases (1 << 32) - slot.piece

    slot.piece += 1
  }
}

// What an edit did to a node, which its parent then has to deal with. If the node has to
// split, it should keep its first `keep` entries.
type Effect = same_size | shrank | grew(keep: Int)

fn Draft.insert(edit self, take entry: Entry) {
  root = @tree.root
  effect = @insert_below(root, @tree.height - 1, entry, is_last: true)
  if effect is :grew(keep) and not @nodes[root].fits() {
    entries: List<Entry> = [Entry.link(node.blank_slot(), root)]
    @tree.root = @add_node(Node { level: u8(@tree.height), entries })
    @tree.height += 1
    @split_child(@tree.root, 0, keep)
  }

  if effect is :shrank { @lower_root() }
}

// `is_last` says that the node is on the tree's right edge.
fn Draft.insert_below(
  edit self,
  number: Int,
  level: Int,
  take entry: Entry,
  is_last: Bool,
) -> Effect {
  @load(number, level)
  if level == 0 { return @insert_in_leaf(number, entry, is_last) }

  position = @nodes[number].route(entry.slot)
  child = @nodes[number].entries[position].child()
  is_child_last = is_last and position == @nodes[number].entries.size - 1
  match @insert_below(child, level - 1, entry, is_child_last) {
    :grew(keep) if not @nodes[child].fits() => {
      @split_child(number, position, keep)
      :grew(if keep > 0 { position + 2 } else { 0 })
    }
    :grew(_) | :same_size => :same_size
    :shrank => @merge_child(number, position, level - 1)
  }
}

fn Draft.insert_in_leaf(edit self, number: Int, take entry: Entry, is_last: Bool) -> Effect {
  @changed.add(number)
  edit leaf = @nodes[number]
  position = leaf.position(entry.slot)
  if leaf.has_at(position, entry.slot) {
    is_shorter = entry.content.size < leaf.entries[position].content.size
    leaf.entries[position] = entry
    return if is_shorter { :shrank } else { :grew(0) }
  }

  // When entries arrive in order, splitting after the latest leaves full pages behind. Splitting
  // in the middle would leave them half empty.
  is_in_order = (is_last and position == leaf.entries.size)
    or (position > 0 and @latest == leaf.entries[position - 1].slot)
  @latest = entry.slot
  leaf.entries.insert(position, entry)
  :grew(if is_in_order { position + 1 } else { 0 })
}

// The child is already marked as changed, since it has just grown.
fn Draft.split_child(edit self, parent: Int, position: Int, keep: Int) {
  child = @nodes[parent].entries[position].child()
  (bound, right) = @nodes[child].split(keep)
  link = Entry.link(bound, @add_node(right))
  @nodes[parent].entries.insert(position + 1, link)
  @changed.add(parent)
  @splits += 1
}

// Returns whether the slot was there. A removal merges nodes, and never moves entries between two
// that both stay. That would change a bound in their parent, and a longer bound could split it.
pub fn Draft.remove(edit self, slot: Slot) -> Bool {
  claim if succeeds {
    @cost() <= (old self).cost() + removal_cost(old @tree.height)
  }

  claim @tree.page_count == old @tree.page_count and @tree.height <= old @tree.height

  // Damage only stops it before it has changed anything, so the draft can still be used.
  claim if fails Damaged { .. } { @tree == old @tree and @has_same_edits(old self) }

  // It either takes the slot out of a leaf, or a search shows that it isn't in the tree.
  claim if succeeds and result { Draft.remove_from_leaf(slot: slot) returned true }
  claim if succeeds and not result { @lacks(old @tree.root, old @tree.height - 1, slot) }

  if @remove_below(@tree.root, @tree.height - 1, slot) is none { return false }
  @lower_root()
  true
}

spec fn Draft.has_same_edits(self, earlier: Draft) -> Bool {
  identical(@changed, earlier.changed)
    and @holes == earlier.holes
    and every known, held in earlier.nodes { @nodes.get(known) == held }
}

// Returns none if the slot isn't there.
fn Draft.remove_below(edit self, number: Int, level: Int, slot: Slot) -> Effect? {
  require level >= 0
  claim if succeeds { @cost() <= (old self).cost() + 1 + 4 * level }
  claim @tree == old @tree
  claim if fails Damaged { .. } { @has_same_edits(old self) }
  claim if succeeds and result is not none { Draft.remove_from_leaf(slot: slot) returned true }
  claim if succeeds and result is none {
    @lacks(number, level, slot) and every known, held in old @nodes { @nodes.get(known) == held }
  }

  @load(number, level)
  if level == 0 {
    if not @remove_from_leaf(number, slot) { return none }
    return @effect_of_shrinking(number, slot)
  }

  position = @nodes[number].route(slot)
  effect = try @remove_below(@nodes[number].entries[position].child(), level - 1, slot)
  if effect is :shrank { @merge_child(number, position, level - 1) } else { effect }
}

fn Draft.remove_from_leaf(edit self, number: Int, slot: Slot) -> Bool {
  proved require @nodes.get(number) is some(leaf) and leaf.level == 0

  // It takes out that one entry, and marks the leaf to be written.
  spec before = old @nodes[number].entries
  claim if result {
    @changed.has(number) and any at, entry in before {
      entry.slot == slot and @nodes[number].entries == before[..at] + before[at + 1..]
    }
  }

  position = @nodes[number].position(slot)
  if not @nodes[number].has_at(position, slot) { return false }
  @nodes[number].remove(position)
  @changed.add(number)
  true
}

// Frees what a removal from this slot's leaf would, and removes nothing. If damage keeps it from
// that leaf, there's nothing to free.
pub fn Draft.merge_at(edit self, slot: Slot) {
  claim if succeeds {
    @cost() <= (old self).cost() + removal_cost(old @tree.height)
  }

  claim @tree.page_count == old @tree.page_count and @tree.height <= old @tree.height

  if @merge_below(@tree.root, @tree.height - 1, slot) is :shrank { @lower_root() }
}

fn Draft.merge_below(edit self, number: Int, level: Int, slot: Slot) -> Effect {
  require level >= 0
  claim if succeeds { @cost() <= (old self).cost() + 4 * level }
  claim @tree == old @tree

  if not @can_load(number, level) { return :same_size }
  if level == 0 { return @effect_of_shrinking(number, slot) }

  position = @nodes[number].route(slot)
  effect = @merge_below(@nodes[number].entries[position].child(), level - 1, slot)
  if effect is :shrank { @merge_child(number, position, level - 1) } else { effect }
}

// An empty leaf stays if its slots would pass to a damaged page, where nothing can be saved.
fn Draft.effect_of_shrinking(edit self, leaf: Int, slot: Slot) -> Effect {
  is_kept = @nodes[leaf].entries.is_empty() and not @can_load_heir(slot)
  if is_kept { :same_size } else { :shrank }
}

// Whether it can reach the leaf that this slot would belong in if its own leaf were freed. That's
// the nearest leaf under a neighbor, at the lowest level that has one.
fn Draft.can_load_heir(edit self, slot: Slot) -> Bool {
  var number = @tree.root, neighbor = (@tree.root, @tree.height - 1)
  for level in reverse 0..@tree.height - 1 {
    links = @nodes[number].entries
    position = @nodes[number].route(slot)
    if links.get(if position > 0 { position - 1 } else { 1 }) is some(link) {
      neighbor = (link.child(), level)
    }

    number = links[position].child()
  }

  number = neighbor.0
  for level in reverse 1..=neighbor.1 {
    if not @can_load(number, level) { return false }
    number = @nodes[number].entries[@nodes[number].route(slot)].child()
  }

  @can_load(number, 0)
}

// Whether the bounds lead from this node down to a leaf that has a gap where the slot would be.
spec fn Draft.lacks(self, number: Int, level: Int, slot: Slot) -> Bool {
  decreases level

  here = @nodes.get(number) else return false
  entries = here.entries
  if level <= 0 {
    return any at in 0..=entries.size {
      (at == 0 or entries[at - 1].slot < slot) and (at == entries.size or slot < entries[at].slot)
    }
  }

  any at, link in entries {
    (at == 0 or link.slot <= slot)
      and (at == entries.size - 1 or slot < entries[at + 1].slot)
      and link.content.le32(0) is some(child)
      and @lacks(child, level - 1, slot)
  }
}

// Frees a page if this child is empty, or fits in one page with a neighbor.
fn Draft.merge_child(edit self, parent: Int, position: Int, level: Int) -> Effect {
  child = @nodes[parent].entries[position].child()
  if @nodes[child].entries.is_empty() {
    _ = @release_child(parent, position)
    return :shrank
  }

  if position > 0 and @merge_pair(parent, position - 1, level) { return :shrank }
  has_right = position + 1 < @nodes[parent].entries.size
  if has_right and @merge_pair(parent, position, level) { :shrank } else { :same_size }
}

// Merges the child at this position with the next, if neither is damaged and one page can hold
// both.
fn Draft.merge_pair(edit self, parent: Int, position: Int, level: Int) -> Bool {
  left = @nodes[parent].entries[position].child()
  link = copy @nodes[parent].entries[position + 1]
  if not (@can_load(left, level) and @can_load(link.child(), level)) { return false }
  if not @nodes[left].can_absorb(link.slot, @nodes[link.child()]) { return false }

  right = @release_child(parent, position + 1)
  @nodes[left].absorb(link.slot, right)
  @changed.add(left)
  true
}

fn Draft.release_child(edit self, parent: Int, position: Int) -> Node {
  child = @nodes[parent].entries[position].child()
  @nodes[parent].remove(position)
  @changed.add(parent)
  @release(child)
}

// Drops at most one level, so that no single removal costs much. The next one drops another.
fn Draft.lower_root(edit self) {
  root = @tree.root
  if @tree.height == 1 or @nodes[root].entries.size > 1 { return }
  if @nodes[root].entries.is_empty() {
    @nodes[root] = tree.empty_root()
    @changed.add(root)
    @tree.height = 1
  } else {
    @tree.root = @release(root).entries[0].child()
    @tree.height -= 1
  }
}

pub fn Draft.finish(take self) -> Outcome {
  claim if succeeds {
    result.writes.size <= (old self).cost()
      and result.tree.page_count <= old @tree.page_count
      and result.tree.height == old @tree.height
      and every write in result.writes { tree.first_page <= write.number < result.tree.page_count }
  }

  @close_holes()
  var writes = List<PageWrite>()
  for number in @changed {
    @tree.check_link(number)
    finished = @nodes.swap_remove(number) else panic("a changed node is in memory")
    writes.push(PageWrite { number, body: finished.encode() })
  }

  Outcome { tree: @tree, writes, splits: @splits }
}
