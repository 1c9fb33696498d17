// Commands on a disk that's full, or that fails.
import server/scenarios { CommandResult, check_all_or_nothing, run_command }
import ./main { changes_tried, failure, reads, set_free_bytes, with_machine, with_store }
import ./medium
import ./samples { value }

test "a full disk refuses a put and changes nothing, until a deletion makes room" with scenarios {
  with_store(() => {
    set_free_bytes(0)
    before = scenarios.read_file_bytes("s")
    refusal = run_command("put s song", input: value(10_000))
    expect refusal.exit_code == 3 and refusal.stdout.starts_with("refused: it needs ")
    expect scenarios.read_file_bytes("s") == before
    expect run_command("create t").exit_code == 3

    expect run_command("delete s photo").exit_code == 0
    expect run_command("put s song", input: value(10_000)).exit_code == 0
    expect run_command("list s").stdout == "name 6\nsong 10000\n"
  })
}

test "README.md's example prints what it shows" with scenarios {
  with_machine(() => {
    expect run_command("create s").exit_code == 0
    expect run_command("put s photo", input: value(20_000)).exit_code == 0
    expect run_command("put --limit 80 s voice", input: value(12_000)) == CommandResult {
      exit_code: 3,
      stdout: """
        refused: it needs 3 pages (12 KiB) from the disk, and the limit allows 0 pages (0 KiB)
          tree: grows by 3 pages, with 3 splits
          journal: 4 pages to roll back with, lent by the reserve
          reserve: 12 pages kept for deletions
          Nothing was changed. The delete command needs no free space, and makes room.

        """,
    }

    expect run_command("delete s photo") == CommandResult {
      stdout: """
        deleted 1 record in 4 steps, which freed 5 pages (20 KiB)
          step 1: journal used 4 of 12 pages, freed 1
          step 2: journal used 5 of 13 pages, freed 1
          step 3: journal used 2 of 14 pages, freed 3
          step 4: journal used 3 of 17 pages, freed 0

        """,
    }

    expect run_command("put --limit 80 s voice", input: value(12_000)) == CommandResult {
      stdout: """
        accepted: 7 pages (28 KiB) set aside from the disk
          tree: grows by 3 pages, with 2 splits
          journal: 3 pages to roll back with, lent by the reserve
          reserve: 12 pages kept for deletions, 4 more for a taller tree

        """,
    }
  })
}

test "a disk that fills while space is being set aside refuses the put" with scenarios {
  with_store(() => {
    before = scenarios.read_file_bytes("s") else panic("the store exists")
    scenarios.main_host().edit_disk(disk => disk.max_file_size = before.size + 5000)
    refusal = run_command("put s song", input: value(50_000))
    expect refusal.exit_code == 3 and refusal.stdout.contains("wouldn't give that many")
    expect scenarios.read_file_bytes("s") == before
  })
}

test "a batch that only deletes one record works on a full disk" with scenarios {
  with_store(() => {
    for name in ["song", "video"] {
      expect run_command("put s {name}", input: value(100_000)).exit_code == 0
    }

    set_free_bytes(0)
    expect run_command("batch s", input: "delete song\n").exit_code == 0
    expect run_command("list s").stdout == "name 6\nphoto 20000\nvideo 100000\n"
  })
}

table Deleting | arguments: Str  | input: Str {
  by_command   | "delete s song" | ""
  by_batch     | "batch s"       | "delete song\n"
  twice        | "batch s"       | "delete song\n\ndelete song\n"
  after_a_put  | "batch s"       | "put song x\ndelete song\n"
}

type RecordPages = Int where 0 <= it <= 30

test "a record of any size is deleted from a full disk, however that's asked for" (
  way: Deleting,
  song_pages: RecordPages,
  video_pages: RecordPages,
) with scenarios {
  with_store(() => {
    video = value(video_pages * medium.page_size)
    expect run_command("put s song", input: value(song_pages * medium.page_size)).exit_code == 0
    expect run_command("put s video", input: video).exit_code == 0
    set_free_bytes(0)
    expect run_command(way.arguments, input: way.input).exit_code == 0
    expect run_command("list s").stdout == "name 6\nphoto 20000\nvideo {video.size}\n"
  })
}

test "records can be read from a disk that can't be written at all" with scenarios {
  with_store(() => {
    scenarios.set_disk_fault(:full)
    expect run_command("delete s name").exit_code == 4
    expect run_command("get s name").stdout == "Adaeze"
  })
}

test "a disk that fails during create isn't blamed on the input" with scenarios {
  with_machine(() => {
    scenarios.main_host().edit_disk(disk => disk.failing_syncs = 1)
    expect run_command("create s")
      == failure(4, `the disk failed: "s": the system reported an error`)
  })
}

test "whichever change the disk fails, no command blames the input" with scenarios {
  command = each("create t", "put s name Bisi", "delete s name", "recover s")
  passed = each(0..12)
  with_store(() => {
    scenarios.main_host().edit_disk(disk => disk.failing_changes = [passed])
    before = changes_tried()
    outcome = run_command(command)
    expect outcome.exit_code == if changes_tried() - before > passed { 4 } else { 0 }
  })
}

test "whatever fails, a put is all or nothing" with scenarios {
  with_store(() => check_all_or_nothing("put s photo", input: "y".repeat(30_000), reads: reads))
}

test "whatever fails, a batch that shrinks the tree is all or nothing" with scenarios {
  with_store(
    () => check_all_or_nothing("batch s", input: "delete photo\nput name Bisi\n", reads: reads)
  )
}

test "whatever fails, a deletion on a full disk is all or nothing" with scenarios {
  with_store(() => {
    set_free_bytes(0)
    check_all_or_nothing("delete s photo", reads: reads)
  })
}
