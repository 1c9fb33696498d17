// Puts the engine's decisions into words.
import ./escapes
import ./medium { page_size }
import ./reading { Summary }
import ./reservation { Reservation }
import ./store { Deletion, Obstacle, Recovery, Step, Supply, Verdict }
import ./tree { Listing }

pub fn pages(count: Int) -> Text {
  "{count.with_commas()} {if count == 1 { "page" } else { "pages" }}"
}

pub fn space(count: Int) -> Text {
  "{pages(count)} ({(count * (page_size / 1024)).with_commas()} KiB)"
}

pub fn listing(record: Listing) -> Text { "{escapes.spell(record.key)} {record.size}" }

pub fn verdict(decided: Verdict) -> List<Text> {
  needed = decided.reservation
  match decided.decision {
    :accepted(evicted) =>
      evicted.map(record => "evicted {listing(record)}") + [acceptance(needed)] + needs(needed)
    :swapped(shrunk) => [
      acceptance(needed),
      "  shrinks {escapes.spell(shrunk.key)} from {shrunk.old_size} to {shrunk.new_size} bytes",
    ]
    :refused(supply) => refusal(needed, supply)
    :eviction_futile(supply) =>
      refusal(needed, supply) + ["  Evicting every expendable record wouldn't make enough room."]
  }
}

fn acceptance(needed: Reservation) -> Text {
  if needed.extra == 0 { return "accepted: it needs no space from the disk" }
  "accepted: {space(needed.extra)} set aside from the disk"
}

fn refusal(needed: Reservation, supply: Supply) -> List<Text> {
  ["refused: it needs {space(needed.extra)} from the disk, {shortage(needed.extra, supply)}"]
    + needs(needed)
    + ["  Nothing was changed. The delete command needs no free space, and makes room."]
}

fn shortage(extra: Int, supply: Supply) -> Text {
  if supply.allowed_pages is some(allowed) and allowed < extra {
    return "and the limit allows {space(allowed)}"
  }

  if supply.free_pages is some(free) and free < extra { return "which has {space(free)} free" }
  "which wouldn't give that many"
}

fn needs(needed: Reservation) -> List<Text> {
  [tree_line(needed), journal_line(needed), reserve_line(needed)]
}

fn tree_line(needed: Reservation) -> Text {
  growth = needed.tree_growth
  change = if growth > 0 {
    "grows by {pages(growth)}"
  } else if growth < 0 {
    "shrinks by {pages(-growth)}"
  } else {
    "stays the same size"
  }

  "  tree: {change}, with {needed.splits.with_noun("split", "splits")}"
}

fn journal_line(needed: Reservation) -> Text {
  // The journal needs whatever the batch takes from the disk or from evictions, and doesn't keep.
  beyond = needed.extra + needed.reused - max(needed.tree_growth + needed.reserve_growth, 0)
  source = if beyond > 0 {
    "{beyond.with_commas()} more than the reserve can lend"
  } else {
    "lent by the reserve"
  }

  "  journal: {pages(needed.journal_pages)} to roll back with, {source}"
}

fn reserve_line(needed: Reservation) -> Text {
  growth = needed.reserve_growth
  reason = if growth > 0 { ", {growth} more for a taller tree" } else { "" }
  "  reserve: {pages(needed.reserve_pages)} kept for deletions{reason}"
}

pub fn deletion(done: Deletion) -> List<Text> {
  records = done.deleted.with_noun("record", "records")
  steps("deleted {records}", done.steps)
    + done.missing.map(key => "  {escapes.spell(key)} wasn't there")
    + done.untouched.map(obstacle => obstacle_line(obstacle, "wasn't deleted"))
    + done.abandoned.map(abandoned_line)
}

fn obstacle_line(obstacle: Obstacle, outcome: Str) -> Text {
  damage = obstacle.damage
  "  {escapes.spell(obstacle.key)} {outcome}: page {damage.page} {damage.problem.description}"
}

fn abandoned_line(obstacle: Obstacle) -> Text {
  obstacle_line(obstacle, "is gone, but the rest of its space is given up")
}

fn swapped_line(obstacle: Obstacle) -> Text {
  obstacle_line(obstacle, "has its new value, but the rest of the old one's space is given up")
}

fn steps(what: Str, taken: [Step]) -> List<Text> {
  freed = taken.sum(step => step.pages_freed)
  var lines: List<Text> = [
    "{what} in {taken.size.with_noun("step", "steps")}, which freed {space(freed)}",
  ]
  for index, step in taken {
    journal = "journal used {step.journal_pages} of {pages(step.room)}"
    lines.push("  step {index + 1}: {journal}, freed {step.pages_freed}")
  }

  lines
}

// This is empty if there was nothing to recover.
pub fn recovery(done: Recovery) -> List<Text> {
  var lines = List<Text>()
  if done.pages_restored > 0 {
    lines.push("recovered: rolled back {pages(done.pages_restored)} of an unfinished change")
  }

  lines + match done.finished {
    none => []
    some(:deletion(_)) =>
      steps("recovered: finished a deletion", done.steps) + done.abandoned.map(abandoned_line)
    some(:swap(_, _)) =>
      steps("recovered: finished a swap", done.steps) + done.abandoned.map(swapped_line)
  }
}

pub fn no_room_for_reserve(count: Int) -> Text {
  "the disk has no room to restore the reserve, which needs {space(count)} of free space"
}

pub fn summary(found: Summary) -> List<Text> {
  [
    "sound: {found.records.with_noun("record", "records")} in a file of {space(found.file_pages)}",
    "  tree: {pages(found.tree.page_count)}, {found.tree.height.with_noun("level", "levels")}",
    "  reserve: {pages(reservation.reserve_pages(found.tree.height))} kept for deletions",
  ]
}
