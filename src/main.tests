// These tests run the real main, with real file calls, on a simulated machine.
import server/scenarios { CommandResult, check_all_or_nothing, check_concurrent, run_command }
import ./header
import ./journal
import ./reservation
import ./sample_stores {
  Stage, full_disk, killed_after, killed_when, page_of_b, roomy_disk, store_of_a_b_z,
}
import ./samples { key, value }
import ./simulated_disk { SimulatedDisk }

// Runs a test's commands on a machine whose store, `s`, has a small record and a large one.
fn with_store(scene: fn()) {
  scenarios.run(main, autostart: false, () => {
    scenarios.main_host().edit_disk(disk => disk.garbles_torn_writes = true)
    expect run_command("create s")
      == CommandResult { stdout: "created a store of 11 pages (44 KiB)\n" }
    expect run_command("put s name Adaeze").exit_code == 0
    expect run_command("put s photo", input: "x".repeat(20_000)).exit_code == 0
    scene()
  })
}

fn set_free_bytes(count: Int) {
  scenarios.main_host().edit_disk(disk => disk.free_bytes = count)
}

fn failure(exit_code: u8, message: Str) -> CommandResult {
  CommandResult { exit_code, stderr: "headroom: {message}\n" }
}

test "records are saved, listed, read and deleted" with scenarios {
  with_store(() => {
    expect run_command(`put s 'a b\n' ''`).exit_code == 0
    expect run_command("list s").stdout == "a\\x20b\\x0a 0\nname 6\nphoto 20000\n"
    expect run_command("list s n").stdout == "name 6\n"
    expect run_command("get s name") == CommandResult { stdout: "Adaeze" }
    expect run_command(`delete s 'a\x20b\x0a' nobody`).stdout == """
      deleted 1 record in 1 step, which freed 0 pages (0 KiB)
        step 1: journal used 3 of 12 pages, freed 0
        nobody wasn't there

      """
    expect run_command("recover s").stdout == "nothing to recover\n"
    expect run_command("check s").stdout.starts_with("sound: 2 records in a file of ")
  })
}

test "a full disk refuses a put and changes nothing, until a deletion makes room" with scenarios {
  with_store(() => {
    set_free_bytes(0)
    before = scenarios.read_file_bytes("s")
    refusal = run_command("put s song", input: value(10_000))
    expect refusal.exit_code == 3 and refusal.stdout.starts_with("refused: it needs ")
    expect scenarios.read_file_bytes("s") == before
    expect run_command("create t").exit_code == 3

    expect run_command("delete s photo").exit_code == 0
    expect run_command("put s song", input: value(10_000)).exit_code == 0
    expect run_command("list s").stdout == "name 6\nsong 10000\n"
  })
}

test "a disk that fills while space is being set aside refuses the put" with scenarios {
  with_store(() => {
    before = scenarios.read_file_bytes("s") else panic("the store exists")
    scenarios.main_host().edit_disk(disk => disk.max_file_size = before.size + 5000)
    refusal = run_command("put s song", input: value(50_000))
    expect refusal.exit_code == 3 and refusal.stdout.contains("wouldn't give that many")
    expect scenarios.read_file_bytes("s") == before
  })
}

// A copy of the file could store such a page as a hole, with no space behind it.
fn has_blank_page(path: Str) -> Bool {
  bytes = scenarios.read_file_bytes(path) else panic("the store exists")
  bytes.chunks(medium.page_size).any(chunk => chunk.all(byte => byte == 0))
}

test "no page of a store is all zeros, even if its records are" with scenarios {
  with_store(() => {
    expect run_command("create t").exit_code == 0
    expect not has_blank_page("t")
    expect run_command("put s silence", input: List.filled(100_000, u8(0))).exit_code == 0
    expect not has_blank_page("s")
    expect run_command("delete s silence").exit_code == 0
    expect not has_blank_page("s")
  })
}

test "records can be read from a disk that can't be written at all" with scenarios {
  with_store(() => {
    scenarios.set_disk_fault(:full)
    expect run_command("delete s name").exit_code == 4
    expect run_command("get s name").stdout == "Adaeze"
  })
}

// Saves as `s` the file that's left if the edit is killed at this stage.
fn write_killed(stage: Stage, start: SimulatedDisk, killed: Edit) {
  scenarios.write_file("s", killed_when(stage, start, [killed]).pages.join([]))
}

fn changes_tried() -> Int {
  var count = 0
  scenarios.main_host().edit_disk(disk => count = disk.changes_tried)
  count
}

fn large_and_empty() -> SimulatedDisk {
  roomy_disk([:put(key(1), "x".repeat(60_000).into_bytes()), :put(key(2), value(0))])
}

table Kill      | stage: Stage     | listing: Str               | repair: Str {
  in_first_step | :journal_written | "000001 60000\n000002 0\n" | "recovered: rolled back"
  between_steps | :first_step_made | "000002 0\n"               | "recovered: finished a deletion"
}

test "after a kill, readers write nothing, and show what recovery will leave" with scenarios {
  scenarios.run(main, autostart: false, () => {
    kill = each(Kill.all)
    write_killed(kill.stage, large_and_empty(), :delete(key(1)))
    set_free_bytes(0)
    before = changes_tried()
    record = run_command("get s 000001")
    expect run_command("list s").stdout == kill.listing
    expect run_command("check s").stdout.starts_with("sound: {kill.listing.lines().size} record")
    expect changes_tried() == before

    recovery = run_command("recover s")
    expect recovery.exit_code == 0 and recovery.stdout.starts_with(kill.repair)
    expect changes_tried() > before
    expect run_command("get s 000001") == record
    expect run_command("list s").stdout == kill.listing
  })
}

fn put_letters(letter: Str) -> Edit { :put(key(1), letter.repeat(60_000).into_bytes()) }

test "a journal that's cut short after a kill is reported, and left as it is" with scenarios {
  scenarios.run(main, autostart: false, () => {
    killed = killed_when(:half_overwritten, roomy_disk([put_letters("A")]), [put_letters("B")])
    whole = killed.pages.join([])

    // That's the second marker, and part of a copy.
    cut = whole[..whole.size - medium.page_size - 1]
    scenarios.write_file("s", cut)
    expect run_command(each("check s", "get s 000001", "list s", "recover s", "put s a b"))
      == failure(4, "the store is damaged: page {cut.size / medium.page_size} is missing")
    expect scenarios.read_file_bytes("s") == copy cut
  })
}

test "damage to page 0 after a kill doesn't mix two values" with scenarios {
  scenarios.run(main, autostart: false, () => {
    write_killed(:half_overwritten, roomy_disk([put_letters("A")]), put_letters("B"))
    damage_page(0)
    set_free_bytes(0)
    for command in ["check s", "recover s", "check s"] {
      expect run_command(command).exit_code == 0
      expect run_command("get s 000001").stdout.count("A") == 60_000
    }
  })
}

test "each mistake has its message and exit code" with scenarios {
  with_store(() => {
    expect run_command("get s nobody") == failure(1, "there's no record nobody")
    expect run_command("put s '' x") == failure(2, "a key has 1 to 512 bytes")
    expect run_command("put t a b") == failure(2, `"t": no such file or folder`)
    expect run_command("create s").exit_code == 2
    expect run_command("check .").exit_code == 2
    expect run_command("delete s").exit_code == 2

    scenarios.write_file("letter", "Dear Tunde")
    for command in ["put letter a b", "recover letter"] {
      expect run_command(command) == failure(4, "the store is damaged: page 1 is missing")
    }

    expect scenarios.read_file("letter") == "Dear Tunde"
  })
}

table Misplaced    | arguments: Str              | word: Str {
  value            | "put s mood -h"             | "-h"
  key              | "put s --help fine"         | "--help"
  batch_file       | "batch s -h"                | "-h"
  later_key        | "delete s mood --help"      | "--help"
  read             | "get s -h"                  | "-h"
  last_separator   | "put s mood --"             | "--"
  before_separator | "put s -h -- fine"          | "-h"
  after_option     | "put --limit 99 s mood -h"  | "-h"
  after_joined     | "batch --limit=99 s --help" | "--help"
}

test "after the store's name, a word that asks for help is wrong input, as is a last --"
    with scenarios {
  with_store(() => {
    misplaced = each(Misplaced.all)
    before = scenarios.read_file_bytes("s")
    expect run_command(misplaced.arguments, input: "put mood fine\n") == failure(
      2,
      "{misplaced.word} is only taken as a key, a value or a file if you put -- before it",
    )
    expect scenarios.read_file_bytes("s") == before
  })
}

test "help is printed if it's asked for before the store's name, or of squeeze" with scenarios {
  with_store(() => {
    expect run_command(
      each("put -h", "put --help s mood fine", "help put", "put --limit 9 -h s --limit")
    )
      == CommandResult {
        stdout: """
          usage: headroom put [options] STORE KEY [VALUE]
          save a record, from standard input if there's no VALUE
            --evict PREFIX  records that may be deleted to make room (can be repeated)
            --limit KIB     the size that the file may grow to (at least 0)
            -h, --help

          """,
      }

    asked =
      run_command(each("-h", "-h put s", "help put s -h", "squeeze --seed 2 -h", "squeeze 3 -h"))
    expect asked.exit_code == 0 and asked.stdout.starts_with("usage: headroom ")
  })
}

test "an option after the store's name is wrong input" with scenarios {
  with_store(() => {
    before = scenarios.read_file_bytes("s")
    arguments = each(
      "put s mood --limit=500",
      "put s --limit 500 mood",
      "put s mood --limit",
      "put --limit 500 s mood fine --limit 600",
      "put s --limit 500 -- mood fine",
      "batch s --limit 500",
    )
    expect run_command(arguments, input: "put mood fine\n")
      == failure(2, "--limit has to come before the store's name")
    expect scenarios.read_file_bytes("s") == before
  })
}

test "a limit is rounded down to whole pages, and has to be a size" with scenarios {
  with_store(() => {
    before = scenarios.read_file_bytes("s") else panic("the store exists")
    (size, song) = (before.size / 1024, value(12_000))
    refusal = run_command("put --limit {size + 11} s song", input: song)
    expect refusal.exit_code == 3
      and refusal.stdout.lines()[0]
        == "refused: it needs 3 pages (12 KiB) from the disk, and the limit allows 2 pages (8 KiB)"
    expect run_command("put --limit 0 s song", input: song).stdout
      .contains("allows 0 pages (0 KiB)")
    expect run_command("put --limit {each("-1", "1.5", "x", "''")} s a b").exit_code == 2
    expect scenarios.read_file_bytes("s") == before

    expect run_command("put --limit {size + 12} -- s song", input: song).exit_code == 0
    expect run_command("put --limit 0 s name Bisi").exit_code == 0
    expect run_command("put --limit {Int.max_value()} s video", input: song).exit_code == 0
  })
}

// Words that a command line may take for something other than a key or a value.
fn tricky_word() -> Text {
  dashes = each("", "-", "--", "---")
  dashes + each(
    "",
    "h",
    "hh",
    "hx",
    "help",
    "help=1",
    "version",
    "completions",
    "5",
    "limit",
    "limit=500",
    "evict",
    "evict=photo",
  )
}

table Use     | command: Str | before_word: Str | after_word: Str {
  value       | "put"        | "name"           | ""
  key         | "put"        | ""               | "Bisi"
  deleted_key | "delete"     | "photo"          | ""
}

test "whatever its key or value, an edit is either made or rejected" with scenarios {
  (word, use, separator) = (tricky_word(), each(Use.all), each("", "--"))

  // The first `--` is the separator, if there's a word after it.
  if word == "" or (word == "--" and separator == "" and use == :key) { return }
  with_store(() => {
    expect run_command("put s -- {word} old").exit_code == 0
    before = scenarios.read_file_bytes("s")
    outcome = run_command("{use.command} s {separator} {use.before_word} {word} {use.after_word}")
    if outcome.exit_code == 2 and separator == "" {
      expect outcome.stdout == "" and scenarios.read_file_bytes("s") == before
      return
    }

    expect outcome.exit_code == 0
    match use {
      :value => expect run_command("get s name").stdout == word
      :key => expect run_command("get s -- {word}").stdout == "Bisi"
      :deleted_key => expect run_command("get s -- {word}").exit_code == 1
    }
  })
}

test "a disk that fails during create isn't blamed on the input" with scenarios {
  scenarios.run(main, autostart: false, () => {
    scenarios.main_host().edit_disk(disk => disk.failing_syncs = 1)
    expect run_command("create s")
      == failure(4, `the disk failed: "s": the system reported an error`)
  })
}

test "whichever change the disk fails, no command blames the input" with scenarios {
  command = each("create t", "put s name Bisi", "delete s name", "recover s")
  passed = each(0..12)
  with_store(() => {
    scenarios.main_host().edit_disk(disk => disk.failing_changes = [passed])
    before = changes_tried()
    outcome = run_command(command)
    expect outcome.exit_code == if changes_tried() - before > passed { 4 } else { 0 }
  })
}

test "a batch makes all its edits in order, or none" with scenarios {
  with_store(() => {
    expect run_command("batch s", input: "delete name\nput a\n")
      == failure(2, "line 2: expected `put KEY VALUE` or `delete KEY`")
    set_free_bytes(0)
    expect run_command("batch s", input: "delete name\nput a {"x".repeat(50_000)}\n").exit_code == 3
    expect run_command("list s").stdout == "name 6\nphoto 20000\n"

    scenarios.write_file("empty", "")
    expect run_command("batch s empty").exit_code == 0
    expect run_command(
      "batch s",
      input: "put b 1\nput a 1\nput b 22\ndelete a\ndelete name\n",
    ).exit_code == 0
    expect run_command("list s").stdout == "b 2\nphoto 20000\n"
  })
}

test "a batch that only deletes one record works on a full disk" with scenarios {
  with_store(() => {
    for name in ["song", "video"] {
      expect run_command("put s {name}", input: value(100_000)).exit_code == 0
    }

    set_free_bytes(0)
    expect run_command("batch s", input: "delete song\n").exit_code == 0
    expect run_command("list s").stdout == "name 6\nphoto 20000\nvideo 100000\n"
  })
}

table Deleting | arguments: Str  | input: Str {
  by_command   | "delete s song" | ""
  by_batch     | "batch s"       | "delete song\n"
  twice        | "batch s"       | "delete song\n\ndelete song\n"
  after_a_put  | "batch s"       | "put song x\ndelete song\n"
}

type RecordPages = Int where 0 <= it <= 30

test "a record of any size is deleted from a full disk, however that's asked for" (
  way: Deleting,
  song_pages: RecordPages,
  video_pages: RecordPages,
) with scenarios {
  with_store(() => {
    video = value(video_pages * medium.page_size)
    expect run_command("put s song", input: value(song_pages * medium.page_size)).exit_code == 0
    expect run_command("put s video", input: video).exit_code == 0
    set_free_bytes(0)
    expect run_command(way.arguments, input: way.input).exit_code == 0
    expect run_command("list s").stdout == "name 6\nphoto 20000\nvideo {video.size}\n"
  })
}

fn damage_page(number: Int) {
  var bytes = scenarios.read_file_bytes("s") else panic("the store exists")
  bytes[number * medium.page_size + 100] ^= 1
  scenarios.write_file("s", bytes)
}

test "a damaged page is reported, and none of the value is printed" with scenarios {
  with_store(() => {
    damage_page(5)
    expect run_command(each("get s photo", "check s"))
      == failure(4, "the store is damaged: page 5 doesn't match its checksum")
  })
}

test "a deletion that meets a damaged page leaves the other records readable" with scenarios {
  with_store(() => {
    expect run_command("put s video", input: value(200_000)).exit_code == 0
    damage_page(30)
    deletion = run_command("delete s video")
    expect CommandResult { ..deletion, stdout: "" }
      == failure(4, "the store is damaged: page 30 doesn't match its checksum")
    expect deletion.stdout.ends_with(
      "  video is gone, but the rest of its space is given up: page 30 doesn't match its checksum\n"
    )
    expect run_command("get s video").exit_code == 1
    expect run_command("get s name").stdout == "Adaeze"
    expect run_command("get s photo").stdout == "x".repeat(20_000)
  })
}

test "a deletion goes on past a record that it can't begin, and says so" with scenarios {
  with_store(() => {
    expect run_command("put s video", input: value(20_000)).exit_code == 0
    damage_page(2)
    deletion = run_command("delete s name video")
    expect deletion.exit_code == 4 and deletion.stdout.starts_with("deleted 1 record ")
    expect deletion.stdout.ends_with("  name wasn't deleted: page 2 doesn't match its checksum\n")
    expect run_command("get s name").exit_code == 4
    expect run_command("get s video").exit_code == 1
  })
}

table AfterKill  | arguments: Str       | input: Text        | exit_code: u8 {
  recovery       | "recover s"          | ""                 | 0
  other_put      | "put s 000002 howdy" | ""                 | 0
  other_deletion | "delete s 000002"    | ""                 | 0
  long_put       | "put s 000001"       | "y".repeat(60_000) | 4
}

test "a recovery that gives up on a deletion says so, whatever comes next" with scenarios {
  scenarios.run(main, autostart: false, () => {
    write_killed(:first_step_made, large_and_empty(), :delete(key(1)))
    damage_page(10)
    set_free_bytes(0)
    next = each(AfterKill.all)
    outcome = run_command(next.arguments, input: next.input)
    expect outcome.exit_code == next.exit_code
    expect outcome.stdout.contains(
      "000001 is gone, but the rest of its space is given up: page 10 "
    )
    expect run_command("get s 000001").exit_code == 1

    expect run_command("put s 000001 new").exit_code == 0
    expect run_command("get s 000001") == CommandResult { stdout: "new" }
  })
}

test "edits go on after a deletion meets a damaged page, even on a full disk" with scenarios {
  scenarios.run(main, autostart: false, () => {
    scenarios.write_file("s", store_of_a_b_z().join([]))
    damage_page(page_of_b)
    deleted = each("a", "b")
    _ = run_command("delete s {deleted}")

    set_free_bytes(0)
    expect run_command("put s z howdy").exit_code == 0
    expect run_command("recover s") == CommandResult { stdout: "nothing to recover\n" }
    expect run_command("get s z").stdout == "howdy"
    expect run_command("get s {deleted}").exit_code == 1
    checked = run_command("check s")
    expect checked.exit_code == 4 and checked.stderr.contains("damaged: page {page_of_b} ")
  })
}

test "a store that has lost part of its reserve isn't called sound" with scenarios {
  with_store(() => {
    bytes = scenarios.read_file_bytes("s") else panic("the store exists")
    scenarios.write_file("s", bytes[..bytes.size - 1])
    expect run_command("check s")
      == failure(4, "the store is damaged: page {bytes.size / medium.page_size - 1} is missing")
  })
}

test "a store that has lost its last byte works again after recover" with scenarios {
  scenarios.run(main, autostart: false, () => {
    whole = store_of_a_b_z().join([])
    scenarios.write_file("s", whole[..whole.size - 1])
    for command in ["put s z x", "delete s a", "batch s"] {
      expect run_command(command) == failure(
        4,
        "the store is damaged: page 163 is missing from the reserve, so run `headroom recover`",
      )
    }

    set_free_bytes(0)
    expect run_command("recover s") == failure(
      4,
      "the disk has no room to restore the reserve, which needs 1 page (4 KiB) of free space",
    )
    expect scenarios.read_file_bytes("s") == copy whole[..whole.size - 1]

    set_free_bytes(medium.page_size)
    expect run_command("recover s") == CommandResult { stdout: "recovered: restored the reserve\n" }
    expect scenarios.read_file_bytes("s")?.size == whole.size

    set_free_bytes(0)
    expect run_command("recover s") == CommandResult { stdout: "nothing to recover\n" }
    for command in ["check s", "put s z x", "delete s a"] {
      expect run_command(command).exit_code == 0
    }

    expect run_command("list s").stdout == "b 300000\nz 1\n"
  })
}

test "a file that's cut short and has a garbled page 0 can be read, but isn't mended"
    with scenarios {
  with_store(() => {
    damage_page(0)
    whole = scenarios.read_file_bytes("s") else panic("the store exists")
    scenarios.write_file("s", whole[..whole.size - 1])
    expect run_command("get s name") == CommandResult { stdout: "Adaeze" }
    expect run_command("recover s")
      == failure(4, "the store is damaged: page 0 doesn't match its checksum")
    expect scenarios.read_file_bytes("s") == copy whole[..whole.size - 1]
  })
}

type Interrupted = deletion | replacement | addition

table interrupted_edit(kind: Interrupted) -> Edit {
  :deletion    => :delete(key(1))
  :replacement => :put(key(1), value(50_000, seed: 1))
  :addition    => :put(key(3), value(20_000))
}

type Changes = Int where 0 <= it <= 50
type LostPages = Int where 0 <= it <= 25

test "however much a file has lost, recover mends it unless that's the tree's or a journal's" (
  edit_kind: Interrupted,
  changes: Changes,
  lost_pages: LostPages,
  lost_bytes: u8,
) with scenarios {
  start = roomy_disk([:put(key(1), value(40_000)), :put(key(2), value(5))])
  var disk = killed_after(changes, start, [interrupted_edit(edit_kind)])
  whole = disk.pages.join([])
  cut = whole[..max(whole.size - lost_pages * medium.page_size - lost_bytes, 0)]
  undo = with Medium = edit disk { journal.find_undo() }
  found = with Medium = edit disk {
    with Medium = undo { header.read().tree }
  }

  size = cut.size / medium.page_size
  is_harmed = size < found.page_count or undo.copies.any((_, at) => at >= size)
  is_short = size < reservation.resting_pages(found)
  scenarios.run(main, autostart: false, () => {
    scenarios.write_file("whole", whole)
    scenarios.write_file("s", cut)
    if is_short and changes % 2 == 0 {
      refusal = run_command("delete s 000002")
      expect refusal.exit_code == 4 and refusal.stderr.contains("recover") == not is_harmed
    }

    before = scenarios.read_file_bytes("s")
    set_free_bytes(0)
    expect run_command("recover s").exit_code == if is_short or is_harmed { 4 } else { 0 }
    if is_short or is_harmed { expect scenarios.read_file_bytes("s") == before }

    set_free_bytes(1_000_000)
    recovery = run_command("recover s")
    if is_harmed {
      expect recovery.exit_code == 4 and scenarios.read_file_bytes("s") == before
      return
    }

    expect recovery.exit_code == 0
    expect recovery.stdout.starts_with("recovered: restored the reserve\n") == is_short
    expect run_command("recover whole").exit_code == 0
    set_free_bytes(0)
    for command in ["check _", "list _", "get _ 000001", "delete _ 000001 000003", "check _"] {
      expect run_command(command.replace("_", "s")) == run_command(command.replace("_", "whole"))
    }
  })
}

test "keys are deleted in the order that they're given" with scenarios {
  with_store(() => {
    expect run_command("delete s b name c a").stdout
      .ends_with("  b wasn't there\n  c wasn't there\n  a wasn't there\n")
  })
}

fn exit_code_with_no_output(arguments: Str) -> Int? {
  process = scenarios.start_command(arguments)
  process.close_output()
  process.wait_for_exit(10s)
}

test "if output is lost, a read fails, and an edit says what happened to the store" with scenarios {
  with_store(() => {
    set_free_bytes(0)
    expect exit_code_with_no_output("get s name") == 4
    expect exit_code_with_no_output("list s") == 4
    expect exit_code_with_no_output("put s song {"x".repeat(10_000)}") == 3
    expect exit_code_with_no_output("put s name Bisi") == 0
    expect exit_code_with_no_output("delete s photo") == 0
    expect run_command("list s").stdout == "name 4\n"
  })
}

test "squeeze tells its story" with scenarios {
  scenarios.run(main, autostart: false, () => {
    told = run_command("squeeze --disk 128 --seed 7")
    expect told.exit_code == 0 and told.stdout.contains("Every promise was kept")
    expect run_command("squeeze --disk 8").exit_code == 2
  })
}

const reads: List<Text> = ["list s", "get s name", "get s photo"]

test "whatever fails, a put is all or nothing" with scenarios {
  with_store(() => check_all_or_nothing("put s photo", input: "y".repeat(30_000), reads: reads))
}

test "whatever fails, a batch that shrinks the tree is all or nothing" with scenarios {
  with_store(
    () => check_all_or_nothing("batch s", input: "delete photo\nput name Bisi\n", reads: reads)
  )
}

test "whatever fails, restoring the reserve loses nothing" with scenarios {
  with_store(() => {
    bytes = scenarios.read_file_bytes("s") else panic("the store exists")
    scenarios.write_file("s", bytes[..bytes.size - 5000])

    // A last page that can't be read is cleared as a marker, so the spare pages may differ.
    check_all_or_nothing("recover s", reads: reads + ["check s"], ignored_files: ["s"])
  })
}

test "whatever fails, a deletion on a full disk is all or nothing" with scenarios {
  with_store(() => {
    set_free_bytes(0)
    check_all_or_nothing("delete s photo", reads: reads)
  })
}

table Concurrent | arguments: Text {
  put            | "put s name Bisi"
  delete         | "delete s photo"
  get            | "get s photo"
  eviction       | "put --evict photo --limit 0 s song {"x".repeat(10_000)}"
}

test "two commands at once act as if one ran after the other" (
  first: Concurrent,
  second: Concurrent,
) with scenarios {
  set_time_limit(120s)
  with_store(() => check_concurrent(first.arguments, second.arguments, reads: reads))
}

fn media_lines() -> Text {
  var lines = "put chat/1 How far?\n"
  for id in 1..=4 { lines.add("put media/{id} {"{id}".repeat(4000)}\n") }
  lines + "put thumb/1 {"t".repeat(4000)}\n"
}

test "a batch that the limit refuses is accepted once enough may be evicted" with scenarios {
  scenarios.run(main, autostart: false, () => {
    expect run_command("create s").exit_code == 0
    expect run_command("batch s", input: media_lines()).exit_code == 0
    scenarios.write_file("new", "put media/1 {"x".repeat(4000)}\nput video {"v".repeat(12_000)}\n")
    needs = """
        tree: grows by 3 pages, with 3 splits
        journal: 5 pages to roll back with, lent by the reserve
        reserve: 12 pages kept for deletions

      """
    refusal =
      "refused: it needs 3 pages (12 KiB) from the disk, and the limit allows 1 page (4 KiB)\n"
        + needs
        + "  Nothing was changed. The delete command needs no free space, and makes room.\n"

    before = scenarios.read_file_bytes("s")
    expect run_command("batch --limit 87 s new") == CommandResult { exit_code: 3, stdout: refusal }
    expect run_command("batch --evict thumb/ --limit 87 s new") == CommandResult {
      exit_code: 3,
      stdout: refusal + "  Evicting every expendable record wouldn't make enough room.\n",
    }

    expect scenarios.read_file_bytes("s") == before

    expect run_command("batch --evict thumb/ --evict media/ --limit 87 s new") == CommandResult {
      stdout: "evicted thumb/1 4000\nevicted media/2 4000\n"
        + "accepted: 1 page (4 KiB) set aside from the disk\n"
        + needs,
    }

    expect run_command("put --evict media/ --limit 0 s chat/1 'I dey'") == CommandResult {
      stdout: """
        accepted: it needs no space from the disk
          tree: stays the same size, with 0 splits
          journal: 3 pages to roll back with, lent by the reserve
          reserve: 12 pages kept for deletions

        """,
    }

    expect run_command("list s").stdout
      == "chat/1 5\nmedia/1 4000\nmedia/3 4000\nmedia/4 4000\nvideo 12000\n"
  })
}

test "a prefix to evict and an evicted key are spelled as for list" with scenarios {
  with_store(() => {
    expect run_command(`put s -- '-\xff a'`, input: value(20_000)).exit_code == 0
    set_free_bytes(0)
    saved = run_command(`put '--evict=-\xff\x20' s song`, input: value(10_000))
    expect saved.exit_code == 0
      and saved.stdout.lines()[..2]
        == [`evicted -\xff\x20a 20000`, "accepted: it needs no space from the disk"]
  })
}

table BadEviction | arguments: Str                   | message: Str {
  empty           | "put --evict p --evict '' s a b" | "a prefix to evict can't be empty"
  empty_in_batch  | "batch --evict= s"               | "a prefix to evict can't be empty"
  bad_escape      | `put --evict '\q' s a b`         | escapes.SpellingError.bad_escape.message
  late            | "put --limit 0 s song --evict p" | "--evict has to come before the store's name"
  late_in_batch   | "batch --evict p s --evict=n"    | "--evict has to come before the store's name"
}

test "a prefix that's empty, misspelled or after the store's name is wrong input" with scenarios {
  with_store(() => {
    bad = each(BadEviction.all)
    before = scenarios.read_file_bytes("s")
    expect run_command(bad.arguments, input: "delete name\n") == failure(2, bad.message)
    expect scenarios.read_file_bytes("s") == before
  })
}

test "a file that can't grow as far as the disk said is treated as full" with scenarios {
  with_store(() => {
    before = scenarios.read_file_bytes("s") else panic("the store exists")
    scenarios.main_host().edit_disk(disk => disk.max_file_size = before.size + 5000)
    refusal = run_command("put --evict photo s song", input: value(50_000))
    expect refusal.exit_code == 3 and refusal.stdout.lines()[0].ends_with("wouldn't give that many")
    expect scenarios.read_file_bytes("s") == before
    expect run_command("put --evict photo s song", input: value(10_000)).stdout
      .starts_with("evicted photo 20000\naccepted: it needs no space from the disk\n")
  })
}

test "whichever change the disk fails, the batch is only there if its eviction is done"
    with scenarios {
  passed = each(0..50)
  with_store(() => {
    set_free_bytes(0)
    scenarios.main_host().edit_disk(disk => disk.failing_changes = [passed])
    before = changes_tried()
    outcome = run_command("put --evict photo s song", input: value(10_000))
    expect outcome.exit_code == if changes_tried() - before > passed { 4 } else { 0 }

    scenarios.main_host().edit_disk(disk => disk.failing_changes = [])
    expect run_command("recover s").exit_code == 0 and run_command("check s").exit_code == 0
    listed = run_command("list s").stdout
    expect listed == "name 6\nsong 10000\n"
      or (outcome.exit_code == 4 and listed is "name 6\n" | "name 6\nphoto 20000\n")
  })
}

// A batch of icons, media and photos, and of a video, which gets the file's last pages.
fn gallery_lines() -> Text {
  var lines = ""
  for id in 1..=2 { lines.add("put media/{id} {"{id}".repeat(20_000)}\n") }
  for id in 0..200 {
    lines.add("put icon/{(id * 137 % 200).zero_pad(3)} {"i".repeat(500)}\n")
  }

  for id in 0..10 { lines.add("put photo/{id * 137 % 10} {"p".repeat(6000)}\n") }
  lines + "put video {"v".repeat(150_000)}\n"
}

test "a video that's compressed evicts the first icons, and no more" with scenarios {
  scenarios.run(main, autostart: false, () => {
    expect run_command("create s").exit_code == 0
    expect run_command("batch s", input: gallery_lines()).stdout
      .starts_with("accepted: 95 pages (380 KiB) set aside from the disk\n")
    video = "w".repeat(80_000)
    needs = """
        tree: shrinks by 17 pages, with 0 splits
        journal: 24 pages to roll back with, 12 more than the reserve can lend
        reserve: 12 pages kept for deletions

      """
    expect run_command("put --limit 0 --evict icon/00 s video", input: video) == CommandResult {
      exit_code: 3,
      stdout: "refused: it needs 12 pages (48 KiB) from the disk,"
        + " and the limit allows 0 pages (0 KiB)\n"
        + needs
        + "  Nothing was changed. The delete command needs no free space, and makes room.\n"
        + "  Evicting every expendable record wouldn't make enough room.\n",
    }

    evicted = List.filled_by(84, id => "evicted icon/{id.zero_pad(3)} 500\n").join("")
    options = each("--evict icon/ --evict media/", "--evict icon/")
    expect run_command("put --limit 0 {options} s video", input: video)
      == CommandResult { stdout: evicted + "accepted: it needs no space from the disk\n" + needs }
    expect run_command("list s media/").stdout == "media/1 20000\nmedia/2 20000\n"
    expect run_command("recover s").stdout == "nothing to recover\n"
    expect run_command("list s video").stdout == "video 80000\n"
  })
}

// Runs a test's commands on a machine whose store, `s`, has a message and three photos.
fn with_photos(scene: fn()) {
  scenarios.run(main, autostart: false, () => {
    scenarios.main_host().edit_disk(disk => disk.garbles_torn_writes = true)
    expect run_command("create s").exit_code == 0
    var lines = "put chat/1 How far?\n"
    for id in 1..=3 { lines.add("put media/{id} {"{id}".repeat(60_000)}\n") }
    expect run_command("batch s", input: lines) == CommandResult {
      stdout: """
        accepted: 50 pages (200 KiB) set aside from the disk
          tree: grows by 46 pages, with 45 splits
          journal: 3 pages to roll back with, lent by the reserve
          reserve: 12 pages kept for deletions, 4 more for a taller tree

        """,
    }

    scene()
  })
}

fn swapped(what: Str) -> CommandResult {
  CommandResult { stdout: "accepted: it needs no space from the disk\n  shrinks {what} bytes\n" }
}

test "a photo is swapped for up to 4,096 bytes under any limit, if that's the only edit"
    with scenarios {
  with_photos(() => {
    expect run_command("put --limit 0 s media/2", input: "p".repeat(4097)) == CommandResult {
      exit_code: 3,
      stdout: """
        refused: it needs 7 pages (28 KiB) from the disk, and the limit allows 0 pages (0 KiB)
          tree: shrinks by 13 pages, with 0 splits
          journal: 19 pages to roll back with, 7 more than the reserve can lend
          reserve: 12 pages kept for deletions
          Nothing was changed. The delete command needs no free space, and makes room.

        """,
    }

    expect run_command("batch --limit 0 s", input: "put media/2 blurred\nput chat/2 I dey\n")
      == CommandResult {
        exit_code: 3,
        stdout: """
          refused: it needs 8 pages (32 KiB) from the disk, and the limit allows 0 pages (0 KiB)
            tree: shrinks by 15 pages, with 0 splits
            journal: 20 pages to roll back with, 8 more than the reserve can lend
            reserve: 12 pages kept for deletions
            Nothing was changed. The delete command needs no free space, and makes room.

          """,
      }

    expect run_command("batch --limit 0 s", input: "put media/2 a\nput media/2 b\n").exit_code == 3

    expect run_command("put --evict media/ --limit 0 s media/2", input: "p".repeat(4096))
      == swapped("media/2 from 60000 to 4096")
    expect run_command("batch --limit 0 s", input: "put media/1 blurred\n")
      == swapped("media/1 from 60000 to 7")
    expect run_command("get s media/1") == CommandResult { stdout: "blurred" }
    expect run_command("list s")
      == CommandResult { stdout: "chat/1 8\nmedia/1 7\nmedia/2 4096\nmedia/3 60000\n" }
  })
}

fn file_pages() -> Int {
  bytes = scenarios.read_file_bytes("s") else panic("the store exists")
  bytes.size / medium.page_size
}

test "a swap on a full disk may be empty, spells its key as list does, and frees its pages"
    with scenarios {
  with_photos(() => {
    expect run_command(`put s 'a b\xff'`, input: value(1_000_000)).exit_code == 0
    expect run_command("put s video", input: value(100_000)).exit_code == 0
    before = file_pages()
    set_free_bytes(0)
    expect run_command(`put s 'a b\xff' ''`) == swapped(`a\x20b\xff from 1000000 to 0`)
    expect file_pages() <= before - 1_000_000 / medium.page_size
    expect run_command("list s a").stdout == "a\\x20b\\xff 0\n"
    expect run_command("check s").exit_code == 0
  })
}

test "a swap that fits is explained as any batch is" with scenarios {
  with_photos(() => {
    expect run_command("put {each("", "--evict media/")} s media/2 blurred") == CommandResult {
      stdout: """
        accepted: 7 pages (28 KiB) set aside from the disk
          tree: shrinks by 15 pages, with 0 splits
          journal: 19 pages to roll back with, 7 more than the reserve can lend
          reserve: 12 pages kept for deletions

        """,
    }
  })
}

// Runs a test's commands on a full disk, where the photo is just too large to swap in one change.
fn with_large_photo(scene: fn()) {
  with_store(() => {
    for name in ["photo", "video"] {
      expect run_command("put s {name}", input: "x".repeat(36_000)).exit_code == 0
    }

    set_free_bytes(0)
    expect run_command("put s photo", input: "p".repeat(4097)).exit_code == 3
    scene()
  })
}

test "through kills and power cuts, a swap on a full disk is all or nothing" with scenarios {
  set_time_limit(120s)
  with_large_photo(
    () => check_all_or_nothing("put s photo", input: "p".repeat(4096), reads: reads, except: [
      :error,
    ])
  )
}

// These errors include every try at one read. That page is damaged, so the video may lose it.
test "whatever fails, a swap on a full disk leaves the old value or the new one" with scenarios {
  set_time_limit(120s)
  with_large_photo(
    () => check_all_or_nothing(
      "put s photo",
      input: "p".repeat(4096),
      reads: ["get s name", "get s photo"],
      ignored_files: ["s"],
    )
  )
}

test "whichever call the disk fails once, a swap on a full disk loses no record" with scenarios {
  passed = each(0..300)
  with_large_photo(() => {
    scenarios.main_host().edit_disk(disk => disk.failing_calls = [passed])
    outcome = run_command("put s photo", input: "p".repeat(4096))
    scenarios.main_host().edit_disk(disk => disk.failing_calls = [])
    expect outcome.exit_code == 0 or passed < 299  // The swap has fewer calls than that.
    scenarios.power_loss()

    expect run_command("recover s").exit_code == 0 and run_command("check s").exit_code == 0
    listed = run_command("list s").stdout
    expect listed == "name 6\nphoto 4096\nvideo 36000\n"
      or (outcome.exit_code != 0 and listed == "name 6\nphoto 36000\nvideo 36000\n")
  })
}

test "a swap and another command at once act as if one ran after the other" with scenarios {
  set_time_limit(120s)
  other = each("get s photo", "put s photo gray", "delete s photo")
  with_large_photo(() => check_concurrent("put s photo blurred", other, reads: reads))
}

test "after a swap is killed, readers see its value, and the next edit frees the old one"
    with scenarios {
  scenarios.run(main, autostart: false, () => {
    start = full_disk([:put(key(1), value(60_000)), :put(key(2), value(60_000))])
    write_killed(:first_step_made, start, :put(key(1), copy "blurred".bytes))
    set_free_bytes(0)
    before = file_pages()
    for is_recovered in [false, true] {
      if is_recovered {
        next = run_command(each("recover s", "delete s nobody", "put s 000001 blurred"))
        expect next.exit_code == 0 and next.stdout.starts_with("recovered: finished a swap in ")
      }

      expect run_command("get s 000001") == CommandResult { stdout: "blurred" }
      expect run_command("list s").stdout == "000001 7\n000002 60000\n"
      expect run_command("check s").stdout.starts_with("sound: 2 records ")
      expect file_pages() == if is_recovered { before - 14 } else { before }
    }
  })
}

test "a swap whose old value is damaged says so, and changes nothing" with scenarios {
  with_photos(() => {
    damage_page(28)  // This is one of media/2's.
    before = scenarios.read_file_bytes("s")
    expect run_command("put --limit 0 s media/2 blurred")
      == failure(4, "the store is damaged: page 28 doesn't match its checksum")
    expect scenarios.read_file_bytes("s") == before
    expect run_command("put --limit 0 s media/1 blurred") == swapped("media/1 from 60000 to 7")
  })
}
