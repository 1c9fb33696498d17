// Commands on a store that was killed, or has a damaged page, or both.
import server/scenarios { CommandResult, run_command }
import ./main {
  changes_tried, damage_page, failure, set_free_bytes, with_machine, with_store, write_killed,
}
import ./medium
import ./sample_stores { Stage, killed_when, page_of_b, roomy_disk, store_of_a_b_z }
import ./samples { key, value }
import ./simulated_disk { SimulatedDisk }
import ./store { Edit }

fn large_and_empty() -> SimulatedDisk {
  roomy_disk([:put(key(1), "x".repeat(60_000).into_bytes()), :put(key(2), value(0))])
}

table Kill      | stage: Stage     | listing: Str               | repair: Str {
  in_first_step | :journal_written | "000001 60000\n000002 0\n" | "recovered: rolled back"
  between_steps | :first_step_made | "000002 0\n"               | "recovered: finished a deletion"
}

test "after a kill, readers write nothing, and show what recovery will leave" with scenarios {
  with_machine(() => {
    kill = each(Kill.all)
    write_killed(kill.stage, large_and_empty(), :delete(key(1)))
    set_free_bytes(0)
    before = changes_tried()
    record = run_command("get s 000001")
    expect run_command("list s").stdout == kill.listing
    expect run_command("check s").stdout.starts_with("sound: {kill.listing.lines().size} record")
    expect changes_tried() == before

    recovery = run_command("recover s")
    expect recovery.exit_code == 0 and recovery.stdout.starts_with(kill.repair)
    expect changes_tried() > before
    expect run_command("get s 000001") == record
    expect run_command("list s").stdout == kill.listing
  })
}

fn put_letters(letter: Str) -> Edit { :put(key(1), letter.repeat(60_000).into_bytes()) }

test "damage to page 0 after a kill doesn't mix two values" with scenarios {
  with_machine(() => {
    write_killed(:half_overwritten, roomy_disk([put_letters("A")]), put_letters("B"))
    damage_page(0)
    set_free_bytes(0)
    for command in ["check s", "recover s", "check s"] {
      expect run_command(command).exit_code == 0
      expect run_command("get s 000001").stdout.count("A") == 60_000
    }
  })
}

test "a journal that's cut short after a kill is reported, and left as it is" with scenarios {
  with_machine(() => {
    killed = killed_when(:half_overwritten, roomy_disk([put_letters("A")]), [put_letters("B")])
    whole = killed.pages.join([])

    // That's the second marker, and part of a copy.
    cut = whole[..whole.size - medium.page_size - 1]
    scenarios.write_file("s", cut)
    expect run_command(each("check s", "get s 000001", "list s", "recover s", "put s a b"))
      == failure(4, "the store is damaged: page {cut.size / medium.page_size} is missing")
    expect scenarios.read_file_bytes("s") == copy cut
  })
}

test "a damaged page is reported, and none of the value is printed" with scenarios {
  with_store(() => {
    damage_page(5)
    expect run_command(each("get s photo", "check s"))
      == failure(4, "the store is damaged: page 5 doesn't match its checksum")
  })
}

test "a deletion that meets a damaged page leaves the other records readable" with scenarios {
  with_store(() => {
    expect run_command("put s video", input: value(200_000)).exit_code == 0
    damage_page(30)
    deletion = run_command("delete s video")
    expect CommandResult { ..deletion, stdout: "" }
      == failure(4, "the store is damaged: page 30 doesn't match its checksum")
    expect deletion.stdout.ends_with(
      "  video is gone, but the rest of its space is given up: page 30 doesn't match its checksum\n"
    )
    expect run_command("get s video").exit_code == 1
    expect run_command("get s name").stdout == "Adaeze"
    expect run_command("get s photo").stdout == "x".repeat(20_000)
  })
}

test "a deletion goes on past a record that it can't begin, and says so" with scenarios {
  with_store(() => {
    expect run_command("put s video", input: value(20_000)).exit_code == 0
    damage_page(2)
    deletion = run_command("delete s name video")
    expect deletion.exit_code == 4 and deletion.stdout.starts_with("deleted 1 record ")
    expect deletion.stdout.ends_with("  name wasn't deleted: page 2 doesn't match its checksum\n")
    expect run_command("get s name").exit_code == 4
    expect run_command("get s video").exit_code == 1
  })
}

test "edits go on after a deletion meets a damaged page, even on a full disk" with scenarios {
  with_machine(() => {
    scenarios.write_file("s", store_of_a_b_z().join([]))
    damage_page(page_of_b)
    deleted = each("a", "b")
    _ = run_command("delete s {deleted}")

    set_free_bytes(0)
    expect run_command("put s z howdy").exit_code == 0
    expect run_command("recover s") == CommandResult { stdout: "nothing to recover\n" }
    expect run_command("get s z").stdout == "howdy"
    expect run_command("get s {deleted}").exit_code == 1
    checked = run_command("check s")
    expect checked.exit_code == 4 and checked.stderr.contains("damaged: page {page_of_b} ")
  })
}

table AfterKill  | arguments: Str       | input: Text        | exit_code: u8 {
  recovery       | "recover s"          | ""                 | 0
  other_put      | "put s 000002 howdy" | ""                 | 0
  other_deletion | "delete s 000002"    | ""                 | 0
  long_put       | "put s 000001"       | "y".repeat(60_000) | 4
}

test "a recovery that gives up on a deletion says so, whatever comes next" with scenarios {
  with_machine(() => {
    write_killed(:first_step_made, large_and_empty(), :delete(key(1)))
    damage_page(10)
    set_free_bytes(0)
    next = each(AfterKill.all)
    outcome = run_command(next.arguments, input: next.input)
    expect outcome.exit_code == next.exit_code
    expect outcome.stdout.contains(
      "000001 is gone, but the rest of its space is given up: page 10 "
    )
    expect run_command("get s 000001").exit_code == 1

    expect run_command("put s 000001 new").exit_code == 0
    expect run_command("get s 000001") == CommandResult { stdout: "new" }
  })
}
