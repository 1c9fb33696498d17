// Commands with `--evict`.
import server/scenarios { CommandResult, run_command }
import ./main { changes_tried, set_free_bytes, with_machine, with_store }
import ./samples { value }

fn media_lines() -> Text {
  var lines = "put chat/1 How far?\n"
  for id in 1..=4 { lines.add("put media/{id} {"{id}".repeat(4000)}\n") }
  lines + "put thumb/1 {"t".repeat(4000)}\n"
}

test "a batch that the limit refuses is accepted once enough may be evicted" with scenarios {
  with_machine(() => {
    expect run_command("create s").exit_code == 0
    expect run_command("batch s", input: media_lines()).exit_code == 0
    scenarios.write_file("new", "put media/1 {"x".repeat(4000)}\nput video {"v".repeat(12_000)}\n")
    needs = """
        tree: grows by 3 pages, with 3 splits
        journal: 5 pages to roll back with, lent by the reserve
        reserve: 12 pages kept for deletions

      """
    refusal =
      "refused: it needs 3 pages (12 KiB) from the disk, and the limit allows 1 page (4 KiB)\n"
        + needs
        + "  Nothing was changed. The delete command needs no free space, and makes room.\n"

    before = scenarios.read_file_bytes("s")
    expect run_command("batch --limit 87 s new") == CommandResult { exit_code: 3, stdout: refusal }
    expect run_command("batch --evict thumb/ --limit 87 s new") == CommandResult {
      exit_code: 3,
      stdout: refusal + "  Evicting every expendable record wouldn't make enough room.\n",
    }

    expect scenarios.read_file_bytes("s") == before

    expect run_command("batch --evict thumb/ --evict media/ --limit 87 s new") == CommandResult {
      stdout: "evicted thumb/1 4000\nevicted media/2 4000\n"
        + "accepted: 1 page (4 KiB) set aside from the disk\n"
        + needs,
    }

    expect run_command("put --evict media/ --limit 0 s chat/1 'I dey'") == CommandResult {
      stdout: """
        accepted: it needs no space from the disk
          tree: stays the same size, with 0 splits
          journal: 3 pages to roll back with, lent by the reserve
          reserve: 12 pages kept for deletions

        """,
    }

    expect run_command("list s").stdout
      == "chat/1 5\nmedia/1 4000\nmedia/3 4000\nmedia/4 4000\nvideo 12000\n"
  })
}

test "a prefix to evict and an evicted key are spelled as for list" with scenarios {
  with_store(() => {
    expect run_command(`put s -- '-\xff a'`, input: value(20_000)).exit_code == 0
    set_free_bytes(0)
    saved = run_command(`put '--evict=-\xff\x20' s song`, input: value(10_000))
    expect saved.exit_code == 0
      and saved.stdout.lines()[..2]
        == [`evicted -\xff\x20a 20000`, "accepted: it needs no space from the disk"]
  })
}

// A batch of icons, media and photos, and of a video, which gets the file's last pages.
fn gallery_lines() -> Text {
  var lines = ""
  for id in 1..=2 { lines.add("put media/{id} {"{id}".repeat(20_000)}\n") }
  for id in 0..200 {
    lines.add("put icon/{(id * 137 % 200).zero_pad(3)} {"i".repeat(500)}\n")
  }

  for id in 0..10 { lines.add("put photo/{id * 137 % 10} {"p".repeat(6000)}\n") }
  lines + "put video {"v".repeat(150_000)}\n"
}

test "a video that's compressed evicts the first icons, and no more" with scenarios {
  with_machine(() => {
    expect run_command("create s").exit_code == 0
    expect run_command("batch s", input: gallery_lines()).stdout
      .starts_with("accepted: 95 pages (380 KiB) set aside from the disk\n")
    video = "w".repeat(80_000)
    needs = """
        tree: shrinks by 17 pages, with 0 splits
        journal: 24 pages to roll back with, 12 more than the reserve can lend
        reserve: 12 pages kept for deletions

      """
    expect run_command("put --limit 0 --evict icon/00 s video", input: video) == CommandResult {
      exit_code: 3,
      stdout: "refused: it needs 12 pages (48 KiB) from the disk,"
        + " and the limit allows 0 pages (0 KiB)\n"
        + needs
        + "  Nothing was changed. The delete command needs no free space, and makes room.\n"
        + "  Evicting every expendable record wouldn't make enough room.\n",
    }

    evicted = List.filled_by(84, id => "evicted icon/{id.zero_pad(3)} 500\n").join("")
    options = each("--evict icon/ --evict media/", "--evict icon/")
    expect run_command("put --limit 0 {options} s video", input: video)
      == CommandResult { stdout: evicted + "accepted: it needs no space from the disk\n" + needs }
    expect run_command("list s media/").stdout == "media/1 20000\nmedia/2 20000\n"
    expect run_command("recover s").stdout == "nothing to recover\n"
    expect run_command("list s video").stdout == "video 80000\n"
  })
}

test "a file that can't grow as far as the disk said is treated as full" with scenarios {
  with_store(() => {
    before = scenarios.read_file_bytes("s") else panic("the store exists")
    scenarios.main_host().edit_disk(disk => disk.max_file_size = before.size + 5000)
    refusal = run_command("put --evict photo s song", input: value(50_000))
    expect refusal.exit_code == 3 and refusal.stdout.lines()[0].ends_with("wouldn't give that many")
    expect scenarios.read_file_bytes("s") == before
    expect run_command("put --evict photo s song", input: value(10_000)).stdout
      .starts_with("evicted photo 20000\naccepted: it needs no space from the disk\n")
  })
}

test "whichever change the disk fails, the batch is only there if its eviction is done"
    with scenarios {
  passed = each(0..50)
  with_store(() => {
    set_free_bytes(0)
    scenarios.main_host().edit_disk(disk => disk.failing_changes = [passed])
    before = changes_tried()
    outcome = run_command("put --evict photo s song", input: value(10_000))
    expect outcome.exit_code == if changes_tried() - before > passed { 4 } else { 0 }

    scenarios.main_host().edit_disk(disk => disk.failing_changes = [])
    expect run_command("recover s").exit_code == 0 and run_command("check s").exit_code == 0
    listed = run_command("list s").stdout
    expect listed == "name 6\nsong 10000\n"
      or (outcome.exit_code == 4 and listed is "name 6\n" | "name 6\nphoto 20000\n")
  })
}
