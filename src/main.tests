// These tests run the real main, with real file calls, on a simulated machine. So do those in
// main_*.tests, which share the helpers here.
import server/scenarios { CommandResult, check_concurrent, run_command }
import ./sample_stores { Stage, killed_when }
import ./simulated_disk { SimulatedDisk }

// Runs a test's commands on a machine that has no store yet.
pub fn with_machine(scene: fn()) { scenarios.run(main, autostart: false, () => scene()) }

// Runs a test's commands on a machine whose store, `s`, has a small record and a large one.
pub fn with_store(scene: fn()) {
  with_machine(() => {
    scenarios.main_host().edit_disk(disk => disk.garbles_torn_writes = true)
    expect run_command("create s")
      == CommandResult { stdout: "created a store of 11 pages (44 KiB)\n" }
    expect run_command("put s name Adaeze").exit_code == 0
    expect run_command("put s photo", input: "x".repeat(20_000)).exit_code == 0
    scene()
  })
}

pub fn set_free_bytes(count: Int) {
  scenarios.main_host().edit_disk(disk => disk.free_bytes = count)
}

pub fn failure(exit_code: u8, message: Str) -> CommandResult {
  CommandResult { exit_code, stderr: "headroom: {message}\n" }
}

pub fn changes_tried() -> Int {
  var count = 0
  scenarios.main_host().edit_disk(disk => count = disk.changes_tried)
  count
}

// Saves as `s` the file that's left if the edit is killed at this stage.
pub fn write_killed(stage: Stage, start: SimulatedDisk, killed: Edit) {
  scenarios.write_file("s", killed_when(stage, start, [killed]).pages.join([]))
}

pub fn damage_page(number: Int) {
  var bytes = scenarios.read_file_bytes("s") else panic("the store exists")
  bytes[number * medium.page_size + 100] ^= 1
  scenarios.write_file("s", bytes)
}

// These show all that's in `with_store`'s store.
pub const reads: List<Text> = ["list s", "get s name", "get s photo"]

test "records are saved, listed, read and deleted" with scenarios {
  with_store(() => {
    expect run_command(`put s 'a b\n' ''`).exit_code == 0
    expect run_command("list s").stdout == "a\\x20b\\x0a 0\nname 6\nphoto 20000\n"
    expect run_command("list s n").stdout == "name 6\n"
    expect run_command("get s name") == CommandResult { stdout: "Adaeze" }
    expect run_command(`delete s 'a\x20b\x0a' nobody`).stdout == """
      deleted 1 record in 1 step, which freed 0 pages (0 KiB)
        step 1: journal used 3 of 12 pages, freed 0
        nobody wasn't there

      """
    expect run_command("recover s").stdout == "nothing to recover\n"
    expect run_command("check s").stdout.starts_with("sound: 2 records in a file of ")
  })
}

test "a batch makes all its edits in order, or none" with scenarios {
  with_store(() => {
    expect run_command("batch s", input: "delete name\nput a\n")
      == failure(2, "line 2: expected `put KEY VALUE` or `delete KEY`")
    set_free_bytes(0)
    expect run_command("batch s", input: "delete name\nput a {"x".repeat(50_000)}\n").exit_code == 3
    expect run_command("list s").stdout == "name 6\nphoto 20000\n"

    scenarios.write_file("empty", "")
    expect run_command("batch s empty").exit_code == 0
    expect run_command(
      "batch s",
      input: "put b 1\nput a 1\nput b 22\ndelete a\ndelete name\n",
    ).exit_code == 0
    expect run_command("list s").stdout == "b 2\nphoto 20000\n"
  })
}

test "a batch may have escapes, blank lines and CR LF, but no unfinished line" with scenarios {
  with_machine(() => {
    expect run_command("create s").exit_code == 0
    lines = "put photo {"x".repeat(20_000)}\nput name Ada\nput chat/1 How far?\r\n\n"
      + "put a\\x20b line one\\nline two\nput name Adaeze\n"
    expect run_command("batch s", input: lines).stdout
      .starts_with("accepted: 10 pages (40 KiB) set aside from the disk\n")
    expect run_command("batch s", input: "delete name\ndelete chat/1")
      == failure(2, "line 2: it has no line end, so it may be cut short")
    expect run_command("list s").stdout == "a\\x20b 17\nchat/1 8\nname 6\nphoto 20000\n"

    expect run_command("delete s photo nobody").stdout
      .starts_with("deleted 1 record in 4 steps, which freed 6 pages (24 KiB)\n")
    expect run_command("get s photo") == failure(1, "there's no record photo")
    expect run_command("check s").stdout == """
      sound: 3 records in a file of 11 pages (44 KiB)
        tree: 3 pages, 1 level
        reserve: 8 pages kept for deletions

      """
  })
}

test "keys are deleted in the order that they're given" with scenarios {
  with_store(() => {
    expect run_command("delete s b name c a").stdout
      .ends_with("  b wasn't there\n  c wasn't there\n  a wasn't there\n")
  })
}

// A copy of the file could store such a page as a hole, with no space behind it.
fn has_blank_page(path: Str) -> Bool {
  bytes = scenarios.read_file_bytes(path) else panic("the store exists")
  bytes.chunks(medium.page_size).any(chunk => chunk.all(byte => byte == 0))
}

test "no page of a store is all zeros, even if its records are" with scenarios {
  with_store(() => {
    expect run_command("create t").exit_code == 0
    expect not has_blank_page("t")
    expect run_command("put s silence", input: List.filled(100_000, u8(0))).exit_code == 0
    expect not has_blank_page("s")
    expect run_command("delete s silence").exit_code == 0
    expect not has_blank_page("s")
  })
}

fn exit_code_with_no_output(arguments: Str) -> Int? {
  process = scenarios.start_command(arguments)
  process.close_output()
  process.wait_for_exit(10s)
}

test "if output is lost, a read fails, and an edit says what happened to the store" with scenarios {
  with_store(() => {
    set_free_bytes(0)
    expect exit_code_with_no_output("get s name") == 4
    expect exit_code_with_no_output("list s") == 4
    expect exit_code_with_no_output("put s song {"x".repeat(10_000)}") == 3
    expect exit_code_with_no_output("put s name Bisi") == 0
    expect exit_code_with_no_output("delete s photo") == 0
    expect run_command("list s").stdout == "name 4\n"
  })
}

test "squeeze tells its story" with scenarios {
  with_machine(() => {
    told = run_command("squeeze --disk 128 --seed 7")
    expect told.exit_code == 0 and told.stdout.contains("Every promise was kept")
    expect run_command("squeeze --disk 8").exit_code == 2
  })
}

table Concurrent | arguments: Text {
  put            | "put s name Bisi"
  delete         | "delete s photo"
  get            | "get s photo"
  eviction       | "put --evict photo --limit 0 s song {"x".repeat(10_000)}"
}

test "two commands at once act as if one ran after the other" (
  first: Concurrent,
  second: Concurrent,
) with scenarios {
  set_time_limit(120s)
  with_store(() => check_concurrent(first.arguments, second.arguments, reads: reads))
}
