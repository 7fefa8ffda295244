// Keeps a job in a copy beside its own file, for when that file can't be saved.
import io
import system { Setting }
import ./job { Job }
import ./job_file { JobFile, file_name }

// `stem` is the job's name without .json, and `current` is the copy that this program has started.
pub type Rescue { folder: Path, stem: Text, current: RescueFile? = none }
type RescueFile { path: Path, file: JobFile }

pub fn Rescue.beside(job_path: Setting) -> Rescue {
  stem = file_name(job_path.path_text()).trim_suffix(".json")
  Rescue { folder: "{job_path.parent_folder()}", stem }
}

// Returns the path of a copy that holds the job. A copy that holds it already isn't written again.
pub fn Rescue.save(edit self, job: Job) -> Path {
  edit current = @current else return @start_copy(job)
  path = copy current.path
  {
    if not current.file.holds(path, job) { current.file.save(path, job) }
  } catch e {
    if is_taken_over(e.reason) { return @start_copy(job) }
    fail e
  }

  path
}

// Whether somebody has changed or deleted the file, protected it or put something else in its
// place. Any other failure is the disk's, and another copy wouldn't help.
fn is_taken_over(reason: system.FsError) -> Bool {
  reason is :changed | :denied | :is_folder | :not_file | :invalid
}

// If this fails, the earlier copy is still ours, in case it comes back as it was.
fn Rescue.start_copy(edit self, job: Job) -> Path {
  var number = 0
  loop {
    number += 1
    path: Path = "{@folder}/{@stem}.rescue-{number}.json"
    if io.exists(path) { continue }

    var file = JobFile.missing()
    file.save(path, job) catch e {
      if e.reason is :changed { continue }  // Somebody has just taken the name.
      if file.may_have_written() { @current = RescueFile { path, file } }
      fail e
    }

    @current = RescueFile { path, file }
    return path
  }
}
