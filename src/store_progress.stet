// How far a deletion has got. Only claims and invariants use these.
part of store

spec fn Deletion.keys_seen(self) -> Int { @deleted + @missing.size + @untouched.size }

// Whether the tree was asked to remove this piece of a record, and said that it was there, that it
// wasn't, or that damage was in the way.
spec fn was_tried(key: [u8], piece: Int) -> Bool {
  (any Draft.remove(_, slot) returned _ { slot.key == key and slot.piece == piece })
    or any Draft.remove(_, slot) failed _ { slot.key == key and slot.piece == piece }
}

spec fn was_found(key: [u8], piece: Int, answer: Bool) -> Bool {
  any Draft.remove(_, slot) returned was_there {
    slot.key == key and slot.piece == piece and was_there == answer
  }
}

// Whether each record that a removal failed on is among these.
spec fn are_failures_among(untouched: [Obstacle], abandoned: [Obstacle]) -> Bool {
  every Draft.remove(_, slot) failed _ {
    has_key(untouched, slot.key) or has_key(abandoned, slot.key)
  }
}

spec fn has_key(obstacles: [Obstacle], key: [u8]) -> Bool {
  any obstacle in obstacles { obstacle.key == key }
}

spec fn has_finished_each_record() -> Bool {
  every Draft.remove(_, slot) returned was_there {
    not was_there or was_tried(slot.key, slot.piece + 1)
  }
}

spec fn Work.merges_left(self) -> Int {
  if @unfinished is some(:swap(_, unmerged)) { unmerged.size } else { 0 }
}

// The most pieces that the record being deleted could still have, since they're numbered by a u32.
// Each of a swap's merges counts as one.
spec fn Work.pieces_left(self) -> Int {
  @merges_left() + if @unfinished?.next() is some(slot) { (1 << 32) - slot.piece } else { 0 }
}

// Whether it has got to a later key, or further with the same record.
spec fn Work.is_ahead_of(self, earlier: Work) -> Bool {
  @keys.size < earlier.keys.size
    or (@keys.size == earlier.keys.size and @pieces_left() < earlier.pieces_left())
}

// Whether this piece is one that it's to remove.
spec fn Work.names(self, slot: Slot) -> Bool {
  (@unfinished?.next() is some(next) and slot.key == next.key and slot.piece >= next.piece)
    or any named in @keys { named == slot.key }
}

// Whether this piece has been tried, or is the next to be.
spec fn Work.has_reached(self, key: [u8], piece: Int) -> Bool {
  was_tried(key, piece)
    or (@unfinished?.next() is some(slot) and slot.key == key and slot.piece == piece)
}

// Whether the removals and merges so far have led here from `start`, and skipped no key or piece.
spec fn Work.follows(self, start: Work) -> Bool {
  done = start.keys.size - @keys.size
  done >= 0
    and @keys == start.keys[done..]
    and (if @unfinished is some(:swap(_, _)) { start.unfinished is some(:swap(_, _)) })
    and (@merges_left() == start.merges_left() or Draft.merge_at called)
    and (every key in start.keys[..done] { was_tried(key, 0) })
    and (if start.unfinished?.next() is some(slot) { @has_reached(slot.key, slot.piece) })
    and (if @unfinished?.next() is some(slot) { start.names(slot) })
    and every Draft.remove(_, slot) returned was_there {
      not was_there or @has_reached(slot.key, slot.piece + 1)
    }
}

spec fn Deletion.has_obstacles_of(self, earlier: Deletion) -> Bool {
  (every obstacle in earlier.untouched { has_key(@untouched, obstacle.key) })
    and every obstacle in earlier.abandoned { has_key(@abandoned, obstacle.key) }
}

spec fn has_changed_nothing() -> Bool { Medium.write never called and Medium.sync never called }
