// The command that drives the store.
//
// It reads all its input before it locks the store, and prints only once it has let go. So two of
// these commands can be joined by a pipe, even on the same store.
must terminate

import cli
import io
import system
import ./batch
import ./escapes
import ./explain
import ./medium { Fault, Medium, page_size }
import ./node { Key }
import ./page { Damaged }
import ./reading
import ./squeeze
import ./store { Edit, Terms }
import ./store_file

// Keeps records in a file, and can still delete them and recover when the disk is full.
type Command =
  | create(store: cli.File)  // make an empty store, with its emergency reserve
  // save a record, from standard input if there's no VALUE
  | put(store: cli.File, key: Text, value: Text?, Options)
  | batch(store: cli.File, file: cli.File?, Options)  // make all of a list of edits, or none
  | get(store: cli.File, key: Text)  // print a record's value
  | list(store: cli.File, prefix: Text?)  // print each key, and its value's size
  | delete(store: cli.File, keys: Words)  // delete records, even with no free disk
  | recover(store: cli.File)  // clean up after a kill, as every edit does first
  | check(store: cli.File)  // read every page, and report any damage
  | squeeze(squeeze.Options)  // fill a simulated disk, kill the store, and explain it all

type Words = List<Text> where it.size > 0

data Options {
  evict: List<Text>,  // records that may be deleted to make room
  limit: Kibibytes?,  // the size that the file may grow to
}

type Kibibytes = Int where it >= 0

Command is cli.Cli
Options is cli.Cli { evict as "--evict PREFIX", limit as "--limit KIB" }

fn Options.terms(self) -> Terms {
  Terms {
    max_file_pages: @limit.map(size => size / (page_size / 1024)),
    expendable: @evict.map(prefix => escapes.parse_prefix(system.raw_name_bytes(prefix))),
  }
}

table Exit       | code: u8 {
  done           | 0
  no_such_record | 1
  bad_input      | 2
  refused        | 3
  broken         | 4
}

// `damage` stopped some or all of an edit, which still has things to say.
data Report { output: List<u8>, exit: Exit = :done, damage: Damaged? = none }

data NoSuchRecord { key: Key }

fn report(lines: [Text], exit: Exit = :done) -> Report {
  var output = ""
  for line in lines { output.add("{line}\n") }
  Report { output: output.into_bytes(), exit }
}

fn report_damage(lines: [Text], damage: Damaged) -> Report {
  Report { ..report(lines, :broken), damage }
}

fn key_from(argument: Str) -> Key { escapes.parse_key(system.raw_name_bytes(argument)) }

fn run(command: Command) -> Report {
  // Only the engine changes a store, so its claims cover every write.
  claim never uses files except [
    files.read,
    Medium,
    store_file.create,
    store_file.open_to_read,
    store_file.open_to_edit,
  ]
  claim never uses Medium.write except [
    store.restore_reserve,
    store.open,
    store.Store.apply,
    store.Store.delete,
  ]
  claim never uses Medium.grow except [store.restore_reserve, store.Store.apply]
  claim never uses Medium.shrink except [store.open, store.Store.apply, store.Store.delete]

  claim before store.restore_reserve() { command is :recover(_) }
  claim if command is :get(_, _) | :list(_, _) | :check(_) {
    store_file.open_to_edit never called and store_file.create never called
  }

  // The engine is never allowed a byte more than `--limit`, or to evict without `--evict`.
  claim before store.Store.apply(_, _, terms) {
    if command is :put(_, _, _, options) | :batch(_, _, options) {
      terms.expendable.size == options.evict.size
        and if options.limit is some(kibibytes) {
          terms.max_file_pages is some(pages) and pages * 4096 <= kibibytes * 1024
        }
    }
  }

  // `squeeze` only exits with 0 if it found nothing wrong.
  claim if succeeds {
    every squeeze.run returned outcome { outcome.were_promises_kept or result.exit == :broken }
  }

  match command {
    :create(file) => create(file.path())
    :put(file, key, value, options) => put(file.path(), key_from(key), value, options.terms())
    :batch(file, input, options) => {
      terms = options.terms()
      edits = batch.parse(io.reader_or_stdin(input?.path()).read_all())

      // One record's deletion is all or nothing even in steps, so it never has to be refused.
      match batch.sole_deletion(edits) {
        some(key) => delete(file.path(), [key])
        none => apply(file.path(), edits, terms)
      }
    }
    :get(file, key) => get(file.path(), key_from(key))
    :list(file, prefix) =>
      list(file.path(), escapes.unescape(system.raw_name_bytes(prefix else "")))
    :delete(file, keys) => delete(file.path(), keys.map(key => key_from(key)))
    :recover(file) => recover(file.path())
    :check(file) => check(file.path())
    :squeeze(options) => {
      outcome = squeeze.run(options)
      report(outcome.story, if outcome.were_promises_kept { :done } else { :broken })
    }
  }
}

fn create(path: Path) -> Report {
  pages = store.empty_file()
  size = explain.space(pages.size)
  store_file.create(path, pages) catch io.Error(e) {
    if not store_file.is_out_of_space(e) { fail e }
    return report(["refused: a new store needs {size} from the disk"], :refused)
  }

  report(["created a store of {size}"])
}

fn put(path: Path, key: Key, given: Text?, terms: Terms) -> Report {
  value = if given is some(text) { system.raw_name_bytes(text) } else { io.read_stdin() }
  apply(path, [:put(key, value)], terms)
}

fn apply(path: Path, take edits: List<Edit>, terms: Terms) -> Report {
  claim if succeeds {
    any recover_and_apply returned outcome { result.exit == outcome.exit }
  }

  with Medium = store_file.open_to_edit(path) { recover_and_apply(edits, terms) }
}

fn recover_and_apply(take edits: List<Edit>, terms: Terms) -> Report {
  // It only says that a batch is saved if the engine accepted it.
  claim if succeeds and result.exit != :broken {
    any store.Store.apply returned verdict {
      result.exit == if verdict.is_accepted() { Exit.done } else { Exit.refused }
    }
  }

  opened = store.open()
  recovered = explain.recovery(opened.recovery)
  verdict = opened.apply(edits, terms) catch Damaged(damage) {
    return report_damage(recovered, damage)
  }

  report(recovered + explain.verdict(verdict), if verdict.is_accepted() { :done } else { :refused })
}

fn get(path: Path, key: Key) -> Report {
  claim never uses files except [files.read, io.File.lock]

  with Medium = store_file.open_to_read(path) {
    Report { output: reading.get(key) else fail NoSuchRecord { key } }
  }
}

fn list(path: Path, prefix: [u8]) -> Report {
  claim never uses files except [files.read, io.File.lock]

  with Medium = store_file.open_to_read(path) { report(reading.list(prefix).map(explain.listing)) }
}

fn delete(path: Path, keys: [Key]) -> Report {
  // It only exits with 0 if no damage was in the way.
  claim if succeeds and result.exit == :done {
    any store.Store.delete returned deletion {
      deletion.untouched.is_empty() and deletion.abandoned.is_empty()
    }
  }

  with Medium = store_file.open_to_edit(path) {
    opened = store.open()
    recovered = explain.recovery(opened.recovery)
    deletion = opened.delete(keys)
    lines = recovered + explain.deletion(deletion)
    match deletion.first_obstacle() {
      some(obstacle) => report_damage(lines, obstacle.damage)
      none => report(lines)
    }
  }
}

fn recover(path: Path) -> Report {
  with Medium = store_file.open_to_edit(path) {
    var recovered = List<Text>()
    if store.restore_reserve() { recovered.push("recovered: restored the reserve") }
    recovered.append(explain.recovery(store.open().recovery))
    report(if recovered.is_empty() { ["nothing to recover"] } else { recovered })
  }
}

fn check(path: Path) -> Report {
  claim never uses files except [files.read, io.File.lock]

  with Medium = store_file.open_to_read(path) { report(explain.summary(reading.check())) }
}

fn stop(exit: Exit, message: Str) -> u8 {
  io.report(exit.code, "headroom: {system.unquoted_line(message)}")
}

// Rejects a word that may be a key or a value, and that the command line's rules would swallow.
fn stop_at_word(word: Str) -> u8 {
  stop(:bad_input, "{word} is only taken as a key, a value or a file if you put -- before it")
}

fn option_name(word: Str) -> Str? {
  (name, _) = word.cut('=')
  if name is "--evict" | "--limit" { name } else { none }
}

// Where the store's name should be, which is after the command and its options.
fn store_position(words: [Text]) -> Int {
  var at = 1
  while words.get(at) is some(word) and option_name(word) is some(name) {
    at += if word == name { 2 } else { 1 }
  }

  at
}

// An option after the store's name may have been meant as a key or a value, so it isn't obeyed.
fn misplaced_option(words: [Text]) -> Str? {
  at = store_position(words)
  if (try words.get(at)).starts_with("-") or words[0] is not "put" | "batch" { return none }
  for word in words[at..] {
    if word == "--" { break }
    if option_name(word) is some(name) { return name }
  }

  none
}

fn main() -> u8 {
  words = Env.args().map(word => "{word}")
  if misplaced_option(words) is some(name) {
    return stop(:bad_input, "{name} has to come before the store's name")
  }

  command = cli.read<Command>("headroom", prints_help: false) catch e {
    is_after_store = e.command != "squeeze" and e.operand_count > 0
    if e.reason == :help and is_after_store {
      return stop_at_word(words[store_position(words) + e.operand_count])
    }

    return cli.report(e)
  }

  // A separator with nothing after it was probably meant as a value, or as another key.
  if command is :put(_, _, none, _) | :delete(_, _)
      and words.find_where(word => word == "--") == words.size - 1 {
    return stop_at_word("--")
  }

  outcome = run(command) catch e {
    return match e {
      NoSuchRecord(missing) =>
        stop(:no_such_record, "there's no record {escapes.spell(missing.key)}")
      escapes.SpellingError(problem) => stop(:bad_input, problem.message)
      batch.BadLine(line) => stop(:bad_input, "line {line.number}: {line.problem}")
      io.Error(reason) => stop(:bad_input, "{reason}")
      Damaged(damage) => stop(:broken, "{damage}")
      store.NoRoomForReserve(lack) => stop(:broken, explain.no_room_for_reserve(lack.pages))
      Fault(fault) => stop(:broken, "the disk failed: {fault}")
    }
  }

  // The exit code says what happened to the store, so a message that's lost on a full disk mustn't
  // make a saved edit look failed.
  io.write_stdout(outcome.output) catch e {
    return stop(
      if command is :get(_, _) | :list(_, _) { :broken } else { outcome.exit },
      "output was lost: {e}",
    )
  }

  if outcome.damage is some(damage) { return stop(outcome.exit, "{damage}") }
  outcome.exit.code
}
