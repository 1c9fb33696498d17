// How far a deletion has got. Only the proofs of its loops use these.
part of store

// The most pieces that the record being deleted could still have, since they're numbered by a u32.
spec fn Work.pieces_left(self) -> Int {
  if @deleting is some(slot) { (1 << 32) - slot.piece } else { 0 }
}

// Whether it has got to a later key, or to a later piece of the same record.
spec fn Work.is_ahead_of(self, earlier: Work) -> Bool {
  @keys.size < earlier.keys.size
    or (@keys.size == earlier.keys.size and @pieces_left() < earlier.pieces_left())
}

spec fn Work.names(self, key: [u8]) -> Bool {
  (@deleting is some(slot) and slot.key == key) or any named in @keys { named == key }
}

// Whether this piece has been tried, or is the next to be.
spec fn Work.has_reached(self, key: [u8], piece: Int) -> Bool {
  was_tried(key, piece) or (@deleting is some(slot) and slot.key == key and slot.piece == piece)
}

// Whether the removals so far have led here from `start`, and skipped no key and no piece.
spec fn Work.follows(self, start: Work) -> Bool {
  done = start.keys.size - @keys.size
  done >= 0
    and @keys == start.keys[done..]
    and (every key in start.keys[..done] { was_tried(key, 0) })
    and (if start.deleting is some(slot) { @has_reached(slot.key, slot.piece) })
    and (if @deleting is some(slot) { start.names(slot.key) })
    and every Draft.remove(_, slot) returned was_there {
      not was_there or @has_reached(slot.key, slot.piece + 1)
    }
}

spec fn Deletion.has_obstacles_of(self, earlier: Deletion) -> Bool {
  (every obstacle in earlier.untouched { has_key(@untouched, obstacle.key) })
    and every obstacle in earlier.abandoned { has_key(@abandoned, obstacle.key) }
}

spec fn has_changed_nothing() -> Bool { Medium.write never called and Medium.sync never called }
