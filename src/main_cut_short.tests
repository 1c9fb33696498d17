// Commands on a file that has lost its end.
import server/scenarios { CommandResult, check_all_or_nothing, run_command }
import ./header
import ./journal
import ./main { damage_page, failure, reads, set_free_bytes, with_machine, with_store }
import ./medium { Medium }
import ./reservation
import ./sample_stores { killed_after, roomy_disk, store_of_a_b_z }
import ./samples { key, value }
import ./store { Edit }

test "a store that has lost part of its reserve isn't called sound" with scenarios {
  with_store(() => {
    bytes = scenarios.read_file_bytes("s") else panic("the store exists")
    scenarios.write_file("s", bytes[..bytes.size - 1])
    expect run_command("check s")
      == failure(4, "the store is damaged: page {bytes.size / medium.page_size - 1} is missing")
  })
}

test "a store that has lost its last byte works again after recover" with scenarios {
  with_machine(() => {
    whole = store_of_a_b_z().join([])
    scenarios.write_file("s", whole[..whole.size - 1])
    for command in ["put s z x", "delete s a", "batch s"] {
      expect run_command(command) == failure(
        4,
        "the store is damaged: page 163 is missing from the reserve, so run `headroom recover`",
      )
    }

    set_free_bytes(0)
    expect run_command("recover s") == failure(
      4,
      "the disk has no room to restore the reserve, which needs 1 page (4 KiB) of free space",
    )
    expect scenarios.read_file_bytes("s") == copy whole[..whole.size - 1]

    set_free_bytes(medium.page_size)
    expect run_command("recover s") == CommandResult { stdout: "recovered: restored the reserve\n" }
    expect scenarios.read_file_bytes("s")?.size == whole.size

    set_free_bytes(0)
    expect run_command("recover s") == CommandResult { stdout: "nothing to recover\n" }
    for command in ["check s", "put s z x", "delete s a"] {
      expect run_command(command).exit_code == 0
    }

    expect run_command("list s").stdout == "b 300000\nz 1\n"
  })
}

test "a file that's cut short and has a garbled page 0 can be read, but isn't mended"
    with scenarios {
  with_store(() => {
    damage_page(0)
    whole = scenarios.read_file_bytes("s") else panic("the store exists")
    scenarios.write_file("s", whole[..whole.size - 1])
    expect run_command("get s name") == CommandResult { stdout: "Adaeze" }
    expect run_command("recover s")
      == failure(4, "the store is damaged: page 0 doesn't match its checksum")
    expect scenarios.read_file_bytes("s") == copy whole[..whole.size - 1]
  })
}

type Interrupted = deletion | replacement | addition

table interrupted_edit(kind: Interrupted) -> Edit {
  :deletion    => :delete(key(1))
  :replacement => :put(key(1), value(50_000, seed: 1))
  :addition    => :put(key(3), value(20_000))
}

type Changes = Int where 0 <= it <= 50
type LostPages = Int where 0 <= it <= 25

test "however much a file has lost, recover mends it unless that's the tree's or a journal's" (
  edit_kind: Interrupted,
  changes: Changes,
  lost_pages: LostPages,
  lost_bytes: u8,
) with scenarios {
  start = roomy_disk([:put(key(1), value(40_000)), :put(key(2), value(5))])
  var disk = killed_after(changes, start, [interrupted_edit(edit_kind)])
  whole = disk.pages.join([])
  cut = whole[..max(whole.size - lost_pages * medium.page_size - lost_bytes, 0)]
  undo = with Medium = edit disk { journal.find_undo() }
  found = with Medium = edit disk {
    with Medium = undo { header.read().tree }
  }

  size = cut.size / medium.page_size
  is_harmed = size < found.page_count or undo.copies.any((_, at) => at >= size)
  is_short = size < reservation.resting_pages(found)
  with_machine(() => {
    scenarios.write_file("whole", whole)
    scenarios.write_file("s", cut)
    if is_short and changes % 2 == 0 {
      refusal = run_command("delete s 000002")
      expect refusal.exit_code == 4 and refusal.stderr.contains("recover") == not is_harmed
    }

    before = scenarios.read_file_bytes("s")
    set_free_bytes(0)
    expect run_command("recover s").exit_code == if is_short or is_harmed { 4 } else { 0 }
    if is_short or is_harmed { expect scenarios.read_file_bytes("s") == before }

    set_free_bytes(1_000_000)
    recovery = run_command("recover s")
    if is_harmed {
      expect recovery.exit_code == 4 and scenarios.read_file_bytes("s") == before
      return
    }

    expect recovery.exit_code == 0
    expect recovery.stdout.starts_with("recovered: restored the reserve\n") == is_short
    expect run_command("recover whole").exit_code == 0
    set_free_bytes(0)
    for command in ["check _", "list _", "get _ 000001", "delete _ 000001 000003", "check _"] {
      expect run_command(command.replace("_", "s")) == run_command(command.replace("_", "whole"))
    }
  })
}

test "whatever fails, restoring the reserve loses nothing" with scenarios {
  with_store(() => {
    bytes = scenarios.read_file_bytes("s") else panic("the store exists")
    scenarios.write_file("s", bytes[..bytes.size - 5000])

    // A last page that can't be read is cleared as a marker, so the spare pages may differ.
    check_all_or_nothing("recover s", reads: reads + ["check s"], ignored_files: ["s"])
  })
}
