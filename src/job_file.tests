import system { FakeDisk }
import ./samples { wired }

with Fs, Disk, FileInfo, FileControl = FakeDisk.new()

fn version(number: Int) -> Job {
  wired(
    [(number, :outlet(:north)), (1, :switches(:north, [1, 2])), (1, :lamp(2))],
    [(0, 1), (1, 2)],
  )
}

test "whatever the disk does, the file holds a whole job, and a later save still works" {
  var file = JobFile.open("a.json")
  file.save("a.json", version(1))

  var last_saved = 1
  simulate(
    () => for number in 2..=4 {
      file.save("a.json", version(number)) catch _ { continue }
      last_saved = number
    }
  )

  found = read("a.json")
  expect found == version(found.boxes[0].circuit) and found.boxes[0].circuit >= last_saved
  file.save("a.json", version(5))
  expect read("a.json") == version(5)
}
