// How the command line is read, and what's wrong input.
import server/scenarios { CommandResult, run_command }
import ./escapes
import ./main { failure, with_store }
import ./samples { value }

test "each mistake has its message and exit code" with scenarios {
  with_store(() => {
    expect run_command("get s nobody") == failure(1, "there's no record nobody")
    expect run_command("put s '' x") == failure(2, "a key has 1 to 512 bytes")
    expect run_command("put t a b") == failure(2, `"t": no such file or folder`)
    expect run_command("create s").exit_code == 2
    expect run_command("check .").exit_code == 2
    expect run_command("delete s").exit_code == 2

    scenarios.write_file("letter", "Dear Tunde")
    for command in ["put letter a b", "recover letter"] {
      expect run_command(command) == failure(4, "the store is damaged: page 1 is missing")
    }

    expect scenarios.read_file("letter") == "Dear Tunde"
  })
}

test "help is printed if it's asked for before the store's name, or of squeeze" with scenarios {
  with_store(() => {
    expect run_command(
      each("put -h", "put --help s mood fine", "help put", "put --limit 9 -h s --limit")
    )
      == CommandResult {
        stdout: """
          usage: headroom put [options] STORE KEY [VALUE]
          save a record, from standard input if there's no VALUE
            --evict PREFIX  records that may be deleted to make room (can be repeated)
            --limit KIB     the size that the file may grow to (at least 0)
            -h, --help

          """,
      }

    asked =
      run_command(each("-h", "-h put s", "help put s -h", "squeeze --seed 2 -h", "squeeze 3 -h"))
    expect asked.exit_code == 0 and asked.stdout.starts_with("usage: headroom ")
  })
}

table Misplaced    | arguments: Str              | word: Str {
  value            | "put s mood -h"             | "-h"
  key              | "put s --help fine"         | "--help"
  batch_file       | "batch s -h"                | "-h"
  later_key        | "delete s mood --help"      | "--help"
  read             | "get s -h"                  | "-h"
  last_separator   | "put s mood --"             | "--"
  before_separator | "put s -h -- fine"          | "-h"
  after_option     | "put --limit 99 s mood -h"  | "-h"
  after_joined     | "batch --limit=99 s --help" | "--help"
}

test "after the store's name, a word that asks for help is wrong input, as is a last --"
    with scenarios {
  with_store(() => {
    misplaced = each(Misplaced.all)
    before = scenarios.read_file_bytes("s")
    expect run_command(misplaced.arguments, input: "put mood fine\n") == failure(
      2,
      "{misplaced.word} is only taken as a key, a value or a file if you put -- before it",
    )
    expect scenarios.read_file_bytes("s") == before
  })
}

test "an option after the store's name is wrong input" with scenarios {
  with_store(() => {
    before = scenarios.read_file_bytes("s")
    arguments = each(
      "put s mood --limit=500",
      "put s --limit 500 mood",
      "put s mood --limit",
      "put --limit 500 s mood fine --limit 600",
      "put s --limit 500 -- mood fine",
      "batch s --limit 500",
    )
    expect run_command(arguments, input: "put mood fine\n")
      == failure(2, "--limit has to come before the store's name")
    expect scenarios.read_file_bytes("s") == before
  })
}

// Words that a command line may take for something other than a key or a value.
fn tricky_word() -> Text {
  dashes = each("", "-", "--", "---")
  dashes + each(
    "",
    "h",
    "hh",
    "hx",
    "help",
    "help=1",
    "version",
    "completions",
    "5",
    "limit",
    "limit=500",
    "evict",
    "evict=photo",
  )
}

table Use     | command: Str | before_word: Str | after_word: Str {
  value       | "put"        | "name"           | ""
  key         | "put"        | ""               | "Bisi"
  deleted_key | "delete"     | "photo"          | ""
}

test "whatever its key or value, an edit is either made or rejected" with scenarios {
  (word, use, separator) = (tricky_word(), each(Use.all), each("", "--"))

  // The first `--` is the separator, if there's a word after it.
  if word == "" or (word == "--" and separator == "" and use == :key) { return }
  with_store(() => {
    expect run_command("put s -- {word} old").exit_code == 0
    before = scenarios.read_file_bytes("s")
    outcome = run_command("{use.command} s {separator} {use.before_word} {word} {use.after_word}")
    if outcome.exit_code == 2 and separator == "" {
      expect outcome.stdout == "" and scenarios.read_file_bytes("s") == before
      return
    }

    expect outcome.exit_code == 0
    match use {
      :value => expect run_command("get s name").stdout == word
      :key => expect run_command("get s -- {word}").stdout == "Bisi"
      :deleted_key => expect run_command("get s -- {word}").exit_code == 1
    }
  })
}

test "a limit is rounded down to whole pages, and has to be a size" with scenarios {
  with_store(() => {
    before = scenarios.read_file_bytes("s") else panic("the store exists")
    (size, song) = (before.size / 1024, value(12_000))
    refusal = run_command("put --limit {size + 11} s song", input: song)
    expect refusal.exit_code == 3
      and refusal.stdout.lines()[0]
        == "refused: it needs 3 pages (12 KiB) from the disk, and the limit allows 2 pages (8 KiB)"
    expect run_command("put --limit 0 s song", input: song).stdout
      .contains("allows 0 pages (0 KiB)")
    expect run_command("put --limit {each("-1", "1.5", "x", "''")} s a b").exit_code == 2
    expect scenarios.read_file_bytes("s") == before

    expect run_command("put --limit {size + 12} -- s song", input: song).exit_code == 0
    expect run_command("put --limit 0 s name Bisi").exit_code == 0
    expect run_command("put --limit {Int.max_value()} s video", input: song).exit_code == 0
  })
}

table BadEviction | arguments: Str                   | message: Str {
  empty           | "put --evict p --evict '' s a b" | "a prefix to evict can't be empty"
  empty_in_batch  | "batch --evict= s"               | "a prefix to evict can't be empty"
  bad_escape      | `put --evict '\q' s a b`         | escapes.SpellingError.bad_escape.message
  late            | "put --limit 0 s song --evict p" | "--evict has to come before the store's name"
  late_in_batch   | "batch --evict p s --evict=n"    | "--evict has to come before the store's name"
}

test "a prefix that's empty, misspelled or after the store's name is wrong input" with scenarios {
  with_store(() => {
    bad = each(BadEviction.all)
    before = scenarios.read_file_bytes("s")
    expect run_command(bad.arguments, input: "delete name\n") == failure(2, bad.message)
    expect scenarios.read_file_bytes("s") == before
  })
}
