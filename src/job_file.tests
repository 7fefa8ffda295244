import file_details
import system { FakeDisk }
import ./samples { wired }

with Fs, Disk, FileInfo, FileControl = FakeDisk.new()

fn version(number: Int) -> Job {
  wired(
    [(number, :outlet(:north)), (1, :switches(:north, [1, 2])), (1, :lamp(2))],
    [(0, 1), (1, 2)],
  )
}

test "whatever the disk does, the file holds a whole job, and a later save still works" {
  var file = JobFile.open("a.json")
  file.save("a.json", version(1))

  var last_saved = 1
  simulate(
    () => for number in 2..=4 {
      file.save("a.json", version(number)) catch _ { continue }
      last_saved = number
    }
  )

  found = read("a.json")
  expect found == version(found.boxes[0].circuit) and found.boxes[0].circuit >= last_saved
  file.save("a.json", version(5))
  expect read("a.json") == version(5)
}

// There are few of each, so that two programs often try to save the same job.
data Attempt { program: Int where 0 <= it < 2, number: Int where 1 <= it <= 2, is_full: Bool }

test "a save works exactly when there's room, and the file is as that program left it" (
  attempts: List<Attempt>,
) {
  io.save("a.json", encode(version(3)))
  var files = [JobFile.open("a.json"), JobFile.open("a.json")]
  var last_seen = [3, 3], on_disk = 3
  for Attempt { program, number, is_full } in attempts {
    Fs.free_bytes = if is_full { 0 } else { 1 << 20 }
    var is_saved = true
    files[program].save("a.json", version(number)) catch _ { is_saved = false }

    is_allowed = last_seen[program] == on_disk
    if not is_allowed or not is_full { expect is_saved == is_allowed }
    if is_saved { (last_seen[program], on_disk) = (number, number) }
    expect read("a.json") == version(on_disk)
  }
}

test "a new job is saved through a link to where it's to be" {
  file_details.make_symlink("real.json", "a.json")
  var file = JobFile.open("a.json")
  file.save("a.json", version(1))
  expect read("real.json") == version(1)
}
