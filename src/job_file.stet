// Reads and saves a job, as JSON.
import file_changes { Snapshot }
import io
import json
import ./job { Job, is_well_formed }

// How long a save waits for another program's save of the same file. That one may be stuck, and a
// change has only a second to get to the rescue copy.
const wait_for_turn = 200ms

// What the file held when we last read or wrote it. A save is refused if it holds anything else,
// apart from `attempted`, which a failing disk may or may not have written since.
pub type JobFile { known: Snapshot, attempted: List<u8>? = none }

pub data Unreadable { reason: Text }

pub fn JobFile.open(path: Path) -> JobFile { JobFile { known: file_changes.snapshot(path) } }

// A file that only a save of ours may create.
pub fn JobFile.missing() -> JobFile { JobFile { known: Snapshot { bytes: none } } }

// Whether a save has failed in a way that may have left its job in the file.
pub fn JobFile.may_have_written(self) -> Bool { @attempted is not none }

// Whether this job is safely saved, and is still there.
pub fn JobFile.holds(self, path: Path, job: Job) -> Bool {
  claim if succeeds and result {
    any file_changes.snapshot(source, _) returned found {
      source == path and found.bytes == encode(job).bytes
    }
  }

  not @may_have_written()
    and @known.bytes == encode(job).bytes
    and file_changes.snapshot(path).bytes == @known.bytes
}

// Returns none if there's no file yet.
pub fn JobFile.job(self) -> Job? { decode(try @known.bytes) }

pub fn file_name(path: Str) -> Str { path.split('/').filter(name => name != "").last() else path }

pub fn read(path: Path) -> Job { decode(io.read(path)) }

fn decode(bytes: [u8]) -> Job {
  claim if succeeds { is_well_formed(result) }

  job = json.decode_saved<Job>(bytes) catch e { fail Unreadable { reason: "{e}" } }
  job.check() catch refusal { fail Unreadable { reason: refusal.message } }
  job
}

pub fn encode(job: Job) -> Text { json.pretty(json.encode(job)) + "\n" }

pub fn JobFile.save(edit self, path: Path, job: Job) {
  // It only replaces what this program itself last read or wrote there, or may have written.
  claim never uses files except [files.read, write]
  claim before write(expected, target, _) {
    target == path
      and (expected.bytes == old @known.bytes
        or (old @attempted is not none and expected.bytes == old @attempted))
  }

  // A save that was refused wrote nothing, so a file with those bytes is somebody else's.
  claim if fails and @attempted != old @attempted {
    any write(_, _, written) failed problem { problem.reason is :other and @attempted == written }
  }

  // It doesn't report success unless the job was written.
  claim if succeeds {
    any write(_, target, written) returned _ {
      target == path and written == encode(job).bytes and @known.bytes == written
    }
  }

  // A save that failed may have reached the file anyway, and that isn't somebody else's change.
  if @attempted is not none {
    current = file_changes.snapshot(path)
    if current.bytes == @attempted { @known = current }
  }

  bytes = encode(job).into_bytes()
  write(@known, path, bytes) catch e {
    if e.reason is :other { @attempted = bytes }  // No other failure comes after the write.
    fail e
  }

  self = JobFile { known: Snapshot { bytes } }
}

// Fails with `changed` if the file isn't as expected.
fn write(expected: Snapshot, path: Path, bytes: [u8]) {
  claim never uses files except [io.save_new, io.update]
  claim before io.save_new(target, written, _) { target == path and written == bytes }
  claim before io.update(target, _, _, _) { target == path }
  claim if succeeds { io.save_new returned _ or io.update returned _ }

  // Only `save_new` leaves no gap between its check and its write. But it won't follow a link to a
  // file that's yet to be made.
  if expected.bytes is none {
    {
      io.save_new(path, bytes, wait: wait_for_turn)
      return
    } catch io.Error { reason: :exists, .. } {}
  }

  io.update(path, wait: wait_for_turn, found => {
    claim if succeeds { found == expected.bytes and result == bytes }

    if found != expected.bytes { fail io.error(path, :changed) }
    copy bytes
  })
}
