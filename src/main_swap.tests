// Commands that swap a value for a small one.
import server/scenarios { CommandResult, check_all_or_nothing, check_concurrent, run_command }
import ./main {
  damage_page, failure, reads, set_free_bytes, with_machine, with_store, write_killed,
}
import ./medium
import ./sample_stores { full_disk }
import ./samples { key, value }

// Runs a test's commands on a machine whose store, `s`, has a message and three photos.
fn with_photos(scene: fn()) {
  with_machine(() => {
    scenarios.main_host().edit_disk(disk => disk.garbles_torn_writes = true)
    expect run_command("create s").exit_code == 0
    var lines = "put chat/1 How far?\n"
    for id in 1..=3 { lines.add("put media/{id} {"{id}".repeat(60_000)}\n") }
    expect run_command("batch s", input: lines) == CommandResult {
      stdout: """
        accepted: 50 pages (200 KiB) set aside from the disk
          tree: grows by 46 pages, with 45 splits
          journal: 3 pages to roll back with, lent by the reserve
          reserve: 12 pages kept for deletions, 4 more for a taller tree

        """,
    }

    scene()
  })
}

fn swapped(what: Str) -> CommandResult {
  CommandResult { stdout: "accepted: it needs no space from the disk\n  shrinks {what} bytes\n" }
}

fn file_pages() -> Int {
  bytes = scenarios.read_file_bytes("s") else panic("the store exists")
  bytes.size / medium.page_size
}

test "a photo is swapped for up to 4,096 bytes under any limit, if that's the only edit"
    with scenarios {
  with_photos(() => {
    expect run_command("put --limit 0 s media/2", input: "p".repeat(4097)) == CommandResult {
      exit_code: 3,
      stdout: """
        refused: it needs 7 pages (28 KiB) from the disk, and the limit allows 0 pages (0 KiB)
          tree: shrinks by 13 pages, with 0 splits
          journal: 19 pages to roll back with, 7 more than the reserve can lend
          reserve: 12 pages kept for deletions
          Nothing was changed. The delete command needs no free space, and makes room.

        """,
    }

    expect run_command("batch --limit 0 s", input: "put media/2 blurred\nput chat/2 I dey\n")
      == CommandResult {
        exit_code: 3,
        stdout: """
          refused: it needs 8 pages (32 KiB) from the disk, and the limit allows 0 pages (0 KiB)
            tree: shrinks by 15 pages, with 0 splits
            journal: 20 pages to roll back with, 8 more than the reserve can lend
            reserve: 12 pages kept for deletions
            Nothing was changed. The delete command needs no free space, and makes room.

          """,
      }

    expect run_command("batch --limit 0 s", input: "put media/2 a\nput media/2 b\n").exit_code == 3

    expect run_command("put --evict media/ --limit 0 s media/2", input: "p".repeat(4096))
      == swapped("media/2 from 60000 to 4096")
    expect run_command("batch --limit 0 s", input: "put media/1 blurred\n")
      == swapped("media/1 from 60000 to 7")
    expect run_command("get s media/1") == CommandResult { stdout: "blurred" }
    expect run_command("list s")
      == CommandResult { stdout: "chat/1 8\nmedia/1 7\nmedia/2 4096\nmedia/3 60000\n" }
  })
}

test "a swap on a full disk may be empty, spells its key as list does, and frees its pages"
    with scenarios {
  with_photos(() => {
    expect run_command(`put s 'a b\xff'`, input: value(1_000_000)).exit_code == 0
    expect run_command("put s video", input: value(100_000)).exit_code == 0
    before = file_pages()
    set_free_bytes(0)
    expect run_command(`put s 'a b\xff' ''`) == swapped(`a\x20b\xff from 1000000 to 0`)
    expect file_pages() <= before - 1_000_000 / medium.page_size
    expect run_command("list s a").stdout == "a\\x20b\\xff 0\n"
    expect run_command("check s").exit_code == 0
  })
}

test "a swap that fits is explained as any batch is" with scenarios {
  with_photos(() => {
    expect run_command("put {each("", "--evict media/")} s media/2 blurred") == CommandResult {
      stdout: """
        accepted: 7 pages (28 KiB) set aside from the disk
          tree: shrinks by 15 pages, with 0 splits
          journal: 19 pages to roll back with, 7 more than the reserve can lend
          reserve: 12 pages kept for deletions

        """,
    }
  })
}

test "after a swap is killed, readers see its value, and the next edit frees the old one"
    with scenarios {
  with_machine(() => {
    start = full_disk([:put(key(1), value(60_000)), :put(key(2), value(60_000))])
    write_killed(:first_step_made, start, :put(key(1), copy "blurred".bytes))
    set_free_bytes(0)
    before = file_pages()
    for is_recovered in [false, true] {
      if is_recovered {
        next = run_command(each("recover s", "delete s nobody", "put s 000001 blurred"))
        expect next.exit_code == 0 and next.stdout.starts_with("recovered: finished a swap in ")
      }

      expect run_command("get s 000001") == CommandResult { stdout: "blurred" }
      expect run_command("list s").stdout == "000001 7\n000002 60000\n"
      expect run_command("check s").stdout.starts_with("sound: 2 records ")
      expect file_pages() == if is_recovered { before - 14 } else { before }
    }
  })
}

test "a swap whose old value is damaged says so, and changes nothing" with scenarios {
  with_photos(() => {
    damage_page(28)  // This is one of media/2's.
    before = scenarios.read_file_bytes("s")
    expect run_command("put --limit 0 s media/2 blurred")
      == failure(4, "the store is damaged: page 28 doesn't match its checksum")
    expect scenarios.read_file_bytes("s") == before
    expect run_command("put --limit 0 s media/1 blurred") == swapped("media/1 from 60000 to 7")
  })
}

// Runs a test's commands on a full disk, where the photo is just too large to swap in one change.
fn with_large_photo(scene: fn()) {
  with_store(() => {
    for name in ["photo", "video"] {
      expect run_command("put s {name}", input: "x".repeat(36_000)).exit_code == 0
    }

    set_free_bytes(0)
    expect run_command("put s photo", input: "p".repeat(4097)).exit_code == 3
    scene()
  })
}

test "through kills and power cuts, a swap on a full disk is all or nothing" with scenarios {
  set_time_limit(120s)
  with_large_photo(
    () => check_all_or_nothing("put s photo", input: "p".repeat(4096), reads: reads, except: [
      :error,
    ])
  )
}

// These errors include every try at one read. That page is damaged, so the video may lose it.
test "whatever fails, a swap on a full disk leaves the old value or the new one" with scenarios {
  set_time_limit(120s)
  with_large_photo(
    () => check_all_or_nothing(
      "put s photo",
      input: "p".repeat(4096),
      reads: ["get s name", "get s photo"],
      ignored_files: ["s"],
    )
  )
}

test "whichever call the disk fails once, a swap on a full disk loses no record" with scenarios {
  passed = each(0..300)
  with_large_photo(() => {
    scenarios.main_host().edit_disk(disk => disk.failing_calls = [passed])
    outcome = run_command("put s photo", input: "p".repeat(4096))
    scenarios.main_host().edit_disk(disk => disk.failing_calls = [])
    expect outcome.exit_code == 0 or passed < 299  // The swap has fewer calls than that.
    scenarios.power_loss()

    expect run_command("recover s").exit_code == 0 and run_command("check s").exit_code == 0
    listed = run_command("list s").stdout
    expect listed == "name 6\nphoto 4096\nvideo 36000\n"
      or (outcome.exit_code != 0 and listed == "name 6\nphoto 36000\nvideo 36000\n")
  })
}

test "a swap and another command at once act as if one ran after the other" with scenarios {
  set_time_limit(120s)
  other = each("get s photo", "put s photo gray", "delete s photo")
  with_large_photo(() => check_concurrent("put s photo blurred", other, reads: reads))
}
