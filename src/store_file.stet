// The real disk. Each open file holds a lock until it's dropped, so writers take turns, and a
// reader never sees a change that's under way.
import file_details
import io
import system { Disk }
import ./medium { Fault, Medium, page_size }
import ./page { Damaged }

// The file grows by this many pages in each write.
const pages_per_write = 64

// A read that fails may work the next time, and an edit may give up a page that it can't read.
const read_tries = 3

pub type StoreFile { file: io.File }

pub fn create(path: Path, pages: [List<u8>]) {
  io.save_new(path, pages.join([])) catch e {
    // Any other reason is about the name or the space, and not about a disk that's failing.
    if e.reason is :other { fail Fault { message: "{e}" } }
    fail e
  }
}

pub fn open_to_read(path: Path) -> StoreFile {
  file = file_details.open_regular_file(path)
  file.lock(shared: true)
  StoreFile { file }
}

pub fn open_to_edit(path: Path) -> StoreFile {
  file = io.open_to_write(path, create: false)
  file.lock()
  StoreFile { file }
}

// A file that has reached its largest size, as on a FAT card, is as good as a full disk.
pub fn is_out_of_space(error: io.Error) -> Bool { error.reason is :full | :too_large }

fn or_fault<T: Owned>(call: fn() -> T fails io.Error) -> T {
  call() catch e { fail Fault { message: "{e}" } }
}

// It blocks, as all of Medium's operations do.
fn StoreFile.sync_now(self) {
  claim if succeeds { Disk.sync returned :done }

  if Disk.sync(@file.handle, whole: false) is :failed(reason) { fail @file.error(reason) }
}

spec fn has_written(from: Int, to: Int) -> Bool {
  every offset in from..to {
    any io.File.write_at(_, at, bytes) returned _ { at <= offset < at + bytes.size }
  }
}

// It writes the pages, because some file systems can't set space aside in any other way.
fn StoreFile.fill(self, from: Int, to: Int) {
  // A disk may report that it's full only at the sync.
  claim if succeeds {
    after io.File.write_at returned _ { Disk.sync returned :done }
  }

  claim if succeeds { has_written(from, to) }
  claim before io.File.write_at(_, at, bytes) { from <= at and at + bytes.size <= to }

  filler = List.filled(pages_per_write, medium.spare_page()).join([])
  for at in from..to by filler.size { @file.write_at(at, filler.first_items(to - at)) }
  @sync_now()
}

// Cuts the file to this size. It's the only way to change a file after a failed sync, and the new
// handle keeps the lock.
fn StoreFile.reopen_at(edit self, size: Int) {
  match Disk.truncate_and_reopen(@file.handle, size) {
    :ok(handle) => @file = io.File.of(handle, @file.name)
    :failed(reason) => fail Fault { message: "{@file.error(reason)}" }
  }
}

pub StoreFile is Medium {
  fn page_count(self) -> Size { or_fault(() => @file.size()) / page_size }

  fn free_pages(self) -> Size? {
    match Disk.free_space(@file.handle) {
      :ok(bytes) => Size.of(bytes / page_size)
      :failed(_) => none  // This is only advice, and `grow` finds out for sure.
    }
  }

  fn read(self, number: Int) -> List<u8>? {
    for _ in 1..read_tries {
      return @file.read_exact(number * page_size, page_size) catch _ { continue }
    }

    @file.read_exact(number * page_size, page_size) catch e {
      // Any other reason is about the file, and not about this page.
      if e.reason is :other { fail Damaged { page: number, problem: :unreadable } }
      fail Fault { message: "{e}" }
    }
  }

  fn write(self, number: Int, bytes: [u8]) {
    claim if succeeds {
      any io.File.write_at(_, at, written) returned _ {
        at == number * page_size and written == bytes
      }
    }

    or_fault(() => @file.write_at(number * page_size, bytes))
  }

  fn sync(edit self) {
    claim if succeeds { Disk.sync returned :done }

    // It only reopens the file at the size that it has.
    claim before Disk.truncate_and_reopen(_, size) { io.File.size returned size }

    @sync_now() catch e {
      // The old handle now refuses every write, and a recovery needs one to start over.
      @reopen_at(@file.size()) catch _ {}
      fail Fault { message: "{e}", is_full_at_sync: is_out_of_space(e) }
    }
  }

  fn grow(edit self, page_count: Int) -> Bool {
    // It only says yes once every new byte is written, and the disk has confirmed them all.
    claim if succeeds and result {
      any io.File.size returned size { has_written(size, page_count * page_size) }
    }

    claim if succeeds and result {
      io.File.write_at never failed
        and after io.File.write_at returned _ { Disk.sync returned :done }
    }

    // It only says no if the disk is out of space, and the file has been cut back to its old size.
    claim if succeeds and not result {
      any StoreFile.fill failed error { error.reason is :full | :too_large }
        and any Disk.truncate_and_reopen(_, size) returned :ok(_) { io.File.size returned size }
    }

    // It leaves alone what the file already holds.
    claim before io.File.write_at(_, at, _) {
      any io.File.size returned size { size <= at }
    }

    before = or_fault(() => @file.size())
    @fill(before, page_count * page_size) catch e {
      @reopen_at(before)
      if is_out_of_space(e) { return false }
      fail Fault { message: "{e}" }
    }

    true
  }

  fn shrink(self, page_count: Int) {
    size = page_count * page_size
    or_fault(() => if @file.size() > size { @file.resize(size) })
  }
}
