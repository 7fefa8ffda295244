import file_details
import system { FakeDisk }
import ./samples { wired }

with Fs, Disk, FileInfo, FileControl = FakeDisk.new()

fn version(number: Int) -> Job { wired([(number, :junction)], []) }

// Returns the name of the copy, having checked that it holds the job.
fn Rescue.keep(edit self, number: Int) -> Text {
  path = @save(version(number))
  expect job_file.read(path) == version(number)
  path.display().trim_prefix("./")
}

fn first_copy(job_path: Setting) -> Text {
  var rescue = Rescue.beside(job_path)
  rescue.keep(1)
}

test "a copy is in the job's folder, and only a last .json is taken off its name" {
  io.make_folders("jobs.json")
  expect first_copy("lot.json") == "lot.rescue-1.json"
  expect first_copy("plot") == "plot.rescue-1.json"
  expect first_copy("lot.txt") == "lot.txt.rescue-1.json"
  expect first_copy("lot.JSON") == "lot.JSON.rescue-1.json"
  expect first_copy("lot.json.json") == "lot.json.rescue-1.json"
  expect first_copy(".json") == ".rescue-1.json"
  expect first_copy("lot.rescue-1.json") == "lot.rescue-1.rescue-1.json"
  expect first_copy("jobs.json/lot 12") == "jobs.json/lot 12.rescue-1.json"
  expect first_copy("/tmp/lot.json") == "/tmp/lot.rescue-1.json"
}

test "a link has its name, even if it leads nowhere" {
  file_details.make_symlink("gone", "lot.rescue-1.json")
  expect first_copy("lot.json") == "lot.rescue-2.json" and not io.exists("gone")
}

test "a copy that's up to date isn't written again" {
  var rescue = Rescue.beside("lot.json")
  _ = rescue.keep(1)
  changes = Fs.changes_tried
  _ = rescue.keep(1)
  expect Fs.changes_tried == changes
}

type Takeover = folder | link | looping_link | read_only | unreadable

test "whatever takes the copy's place is left alone, and another copy is started" {
  var rescue = Rescue.beside("lot.json")
  path = rescue.save(version(1))
  takeover = each(Takeover.all)
  if takeover is :folder | :link | :looping_link { io.rename(path, "moved") }
  match takeover {
    :folder => io.make_folders(path)
    :link => file_details.make_symlink("moved", path)
    :looping_link => file_details.make_symlink("lot.rescue-1.json", path)
    :read_only => file_details.chmod(path, 0o444)
    :unreadable => file_details.chmod(path, 0)
  }

  left = io.stat_no_follow(path)
  expect rescue.keep(2) == "lot.rescue-2.json" and rescue.keep(3) == "lot.rescue-2.json"
  expect io.stat_no_follow(path) == left
}

test "a copy is carried on after its folder has been away, or protected" {
  io.make_folders("jobs")
  var rescue = Rescue.beside("jobs/lot.json")
  _ = rescue.keep(1)

  io.rename("jobs", "away")
  expect rescue.save(version(2)) fails io.Error { reason: :missing, .. }
  io.rename("away", "jobs")
  expect rescue.keep(2) == "jobs/lot.rescue-1.json"

  file_details.chmod("jobs", 0o555)
  expect rescue.save(version(3)) fails io.Error { reason: :denied, .. }
  file_details.chmod("jobs", 0o755)
  expect rescue.keep(3) == "jobs/lot.rescue-1.json"
}

test "whatever the disk does, there's only one copy, and it holds the job when that's said" {
  var rescue = Rescue.beside("lot.json"), last_kept = 0
  simulate(
    () => for number in [1, 1, 2, 2, 1, 3] {
      _ = rescue.save(version(number)) catch _ {
        last_kept = 0
        continue
      }

      last_kept = number
    }
  )

  if last_kept > 0 {
    expect job_file.read("lot.rescue-1.json") == version(last_kept)
  }

  expect rescue.keep(4) == "lot.rescue-1.json" and not io.exists("lot.rescue-2.json")
}
