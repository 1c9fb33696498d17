// Moves the tree's last pages into its holes, so that the freed space can go back to the disk.
//
// Damage never stops a move, or one page at the end of the file would keep all the space before it.
// A damaged branch can't be updated, though, so before a page moves from under one, it's given a
// stand-in. It's then never followed, even if it can be read one day.
part of draft

// Where a branch links to a page.
data Link { parent: Int, position: Int }

// How a page hangs from the tree.
type Attachment =
  | root
  | linked(Link)
  | under_damaged_branch(branch: Int, link: Link?)  // the link to that branch, unless it's the root
  | cut_off                                         // no link that can be followed leads to it

// What a walk of every branch found. That's slow, so it's only done for a page that no slot leads
// to, and is then kept up to date.
type Survey {
  parents: Map<Int, Int> = Map(),    // for each page that the root leads to
  damaged_branches: List<Int> = [],  // those that have no stand-in on the disk
}

fn Draft.close_holes(edit self) {
  claim if succeeds { @changed.size <= (old self).cost() }
  claim @tree.page_count <= old @tree.page_count and @tree.height == old @tree.height

  @holes.sort()
  while @holes.pop() is some(hole) {
    if hole == @last_page() { @tree.page_count -= 1 } else { @fill_hole(hole) }
  }
}

fn Draft.last_page(self) -> Int { @tree.page_count - 1 }

// Fills the hole with the last page, or with a stand-in that's needed before that page can move.
fn Draft.fill_hole(edit self, hole: Int) {
  last = @last_page()
  if not @nodes.has(last) {
    @nodes[last] = node.read(last) catch Damaged(_) { node.stand_in(last) }
  }

  found = @find_by_slot(last)
  if found is none and @survey is none { @survey_and_seal_off_damage() }
  match found else @find_in_survey(last) {
    :root => {
      @tree.root = hole
      @move_last_page(hole, link: none)
    }
    :linked(link) => @move_last_page(hole, link)
    :under_damaged_branch(branch, link) => {
      @nodes[last] = node.stand_in(branch)  // The page is lost with its branch, so this costs none.
      @move_last_page(hole, link)
    }

    // It could be under any of the damaged branches, so each of those gets a hole first.
    :cut_off => match @pop_damaged_branch() {
      some((branch, link)) => @place(node.stand_in(branch), hole, link)
      none => @move_last_page(hole, link: none)
    }
  }
}

fn Draft.move_last_page(edit self, hole: Int, link: Link?) {
  last = @last_page()
  moved = @take_node(last)
  if edit @survey is some(survey) { survey.note_move(last, hole, moved) }
  @place(moved, hole, link)
  @tree.page_count -= 1
}

fn Survey.note_move(edit self, from: Int, to: Int, moved: Node) {
  if moved.level == 0 { return }
  for entry in moved.entries {
    if @parents.get(entry.child()) == from { @parents[entry.child()] = to }
  }
}

// Puts the node in the hole, and points the link there.
fn Draft.place(edit self, take placed: Node, hole: Int, link: Link?) {
  @nodes[hole] = placed
  @changed.add(hole)
  Link { parent, position } = link else return
  @nodes[parent].entries[position].relink(hole)
  @changed.add(parent)
  if edit @survey is some(survey) { survey.parents[hole] = parent }
}

// The survey would be wrong if one of its damaged branches were read later. So each of those
// becomes a stand-in at once, though only in memory.
fn Draft.survey_and_seal_off_damage(edit self) {
  var survey = Survey {}
  @survey_below(@tree.root, @tree.height - 1, edit survey)
  for branch in survey.damaged_branches { @nodes[branch] = node.stand_in(branch) }
  @survey = survey
}

// Takes the next damaged branch off the survey's list, and returns it with the link to it.
fn Draft.pop_damaged_branch(edit self) -> (Int, Link)? {
  edit survey = try @survey
  while survey.damaged_branches.pop() is some(branch) {
    if survey.link_to(branch, @nodes) is some(link) { return (branch, link) }
  }

  none
}

// The rest are searches. They may load nodes, and change none.

// Nodes don't point to their parents, so this follows one of the page's slots down from the root.
// Returns none if the page has no slot, or that leads elsewhere.
fn Draft.find_by_slot(edit self, sought: Int) -> Attachment? {
  if sought == @tree.root { return :root }
  slot = try @slot_under(sought)
  var number = @tree.root, above: Link? = none
  for level in reverse 1..@tree.height {
    @load(number, level) catch Damaged(damage) {
      if needs_stand_in(number, damage) { return :under_damaged_branch(number, above) }
      return :cut_off
    }

    link = Link { parent: number, position: @nodes[number].route(slot) }
    number = @nodes[number].entries[link.position].child()
    if number == sought { return :linked(link) }
    above = link
  }

  none
}

// Whether a branch that failed to load with this damage has yet to be given a stand-in. If the
// damage names another page, this is that page's stand-in already. If the page is misplaced, it's
// the link to it that's wrong, and it may be in use elsewhere.
fn needs_stand_in(branch: Int, damage: Damaged) -> Bool {
  damage.page == branch and damage.problem != :misplaced
}

// A slot that belongs in this page or below it. A stand-in has none, and nor has an empty leaf.
fn Draft.slot_under(edit self, top: Int) -> Slot? {
  if @nodes[top].is_stand_in() { return none }
  var number = top
  for level in reverse 0..@nodes[top].level {
    if @nodes[number].entries.get(1) is some(link) { return link.slot }
    number = @nodes[number].entries[0].child()
    if not @can_load(number, level) { return none }
  }

  @nodes[number].entries.first()?.slot
}

fn Draft.find_in_survey(self, sought: Int) -> Attachment {
  survey = @survey else panic("the tree is surveyed before a page is looked up")
  if survey.link_to(sought, @nodes) is some(link) { :linked(link) } else { :cut_off }
}

// A damaged branch may have lost its link to a stand-in since the survey.
fn Survey.link_to(self, child: Int, nodes: Map<Int, Node>) -> Link? {
  parent = try @parents.get(child)
  position = try (try nodes.get(parent)).entries.find_where(link => link.child() == child)
  Link { parent, position }
}

fn Draft.survey_below(edit self, number: Int, level: Int, edit survey: Survey) {
  if level <= 0 { return }
  @load(number, level) catch Damaged(damage) {
    if needs_stand_in(number, damage) { survey.damaged_branches.push(number) }
    return
  }

  for child in @nodes[number].entries.map(link => link.child()) {
    survey.parents[child] = number
    @survey_below(child, level - 1, edit survey)
  }
}
