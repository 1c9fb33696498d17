// The `squeeze` command: a chat app's life on a phone that keeps filling up.
import cli
import ./expendable { Prefix }
import ./explain
import ./medium { Fault, page_size }
import ./node { Key }
import ./page { Damaged }
import ./phone { BrokenPromise, Phone }
import ./store { Edit }

pub data Options {
  disk: Kibibytes = 1024,  // the size of the simulated disk
  rounds: Rounds = 1,      // how many times to go through the story
  seed: Int = 1,           // chooses the sizes, and where each kill lands
}

// The disk has to hold an empty store, and it's kept in memory.
pub type Kibibytes = Int where 64 <= it <= 1 << 20
pub type Rounds = Int where it >= 1

pub Options is cli.Cli { disk as "--disk KIB" }

pub data Outcome { story: List<Text>, were_promises_kept: Bool }

const message_slots = 500
const messages_per_batch = 60
const download_count = 6

pub fn run(options: Options) -> Outcome {
  claim result.were_promises_kept == (play_round never failed)

  capacity = options.disk * 1024 / page_size
  var device = Phone(capacity, options.seed)
  device.story.push("A chat app shares a disk of {explain.space(capacity)} with other apps.")
  for round in 1..=options.rounds {
    play_round(edit device, round, capacity) catch e {
      problem = match e {
        BrokenPromise(broken) => broken.what
        Damaged(damage) => "{damage}"
        Fault(fault) => "{fault}"
      }

      return Outcome { story: device.story + ["BROKEN: {problem}"], were_promises_kept: false }
    }
  }

  tally = device.tally
  batches = "{tally.accepted} accepted, {tally.refused} refused"
  others = "{tally.deletions} deleted on a full disk, {tally.kills} recovered on a full disk"
  Outcome {
    story: device.story + ["", "Every promise was kept: {batches}, {others}."],
    were_promises_kept: true,
  }
}

fn play_round(edit device: Phone, round: Int, capacity: Size) {
  (photo, voice_note) = (key("photo/{round}"), key("voice/{round}"))
  photo_size = capacity * page_size * device.rng.between(25, 40) / 100
  photo_edit = Edit.put(photo, device.rng.bytes(photo_size))
  voice_edit = Edit.put(voice_note, device.rng.bytes(photo_size / 2))
  voice_name = "a voice note of {photo_size / 2 / 1024} KiB"

  device.story.append(["", "== Round {round}: there is room =="])
  device.leave_free(capacity)
  device.save("{messages_per_batch} messages", messages(edit device))
  device.save("a photo of {photo_size / 1024} KiB", [photo_edit])

  device.story.append(["", "== The squeeze =="])
  device.leave_free(device.rng.below(capacity / 10))
  device.save(voice_name, [voice_edit])
  device.leave_free(0)
  device.save("a small setting", [:put(key("last-seen"), "round {round}".into_bytes())])
  device.delete("the photo", [photo])
  device.save("the voice note again", [voice_edit])

  device.story.append(["", "== Kills =="])
  device.kill_during("Save {messages_per_batch} messages", :save(messages(edit device)))
  device.leave_free(0)
  device.kill_during("Delete the voice note", :delete(voice_note))
  if device.has(voice_note) {
    device.leave_free(0)
    device.delete("the voice note again", [voice_note])
  }

  play_evictions(edit device, capacity)
}

fn play_evictions(edit device: Phone, capacity: Size) {
  size = capacity * page_size * device.rng.between(3, 5) / 100
  downloads = List.filled_by(download_count, id => key("cache/{id + 1}"))
  (video, photo, song) = (key("new/video"), key("new/photo"), key("new/song"))
  prefix = Prefix(key("cache/"))

  device.story.append(["", "== Evictions =="])
  device.leave_free(capacity)
  device.save(
    "{download_count} downloads of {size / 1024} KiB under cache/",
    downloads.map(name => Edit.put(name, device.rng.bytes(size))),
  )
  device.leave_free(0)
  for (what, name, length) in [
    ("a video", video, 2 * download_count * size),
    ("a photo", photo, size * 3 / 2),
  ] {
    edits: List<Edit> = [:put(name, device.rng.bytes(length))]
    device.save("{what} of {length / 1024} KiB by evicting from cache/", edits, copy prefix)
  }

  device.leave_free(0)
  device.kill_during(
    "Save a song of {size * 5 / 2 / 1024} KiB by evicting from cache/",
    :evict([:put(song, device.rng.bytes(size * 5 / 2))], prefix),
  )
  device.leave_free(0)
  device.delete(
    "what's left of those",
    (downloads + [video, photo, song]).filter(name => device.has(name)),
  )
}

fn key(name: Str) -> Key { copy name.bytes }

fn messages(edit device: Phone) -> List<Edit> {
  List.filled_by(messages_per_batch, _ => {
    name = key("chat/{device.rng.below(message_slots).zero_pad(3)}")
    Edit.put(name, device.rng.bytes(device.rng.below(400)))
  })
}
