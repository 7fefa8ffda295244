// Keeps a job in a copy beside its own file, for when that file can't be saved.
import io
import system { Setting }
import ./job { Job }
import ./job_file { JobFile, file_name }

// `stem` is the job's name without .json, and `current` is the copy that this program has started.
pub type Rescue { folder: Path, stem: Text, current: RescueFile? = none }
  claim every method { @folder == old @folder and @stem == old @stem }

type RescueFile { number: Int, file: JobFile }

pub fn Rescue.beside(job_path: Setting) -> Rescue {
  stem = file_name(job_path.path_text()).trim_suffix(".json")
  Rescue { folder: "{job_path.parent_folder()}", stem }
}

fn copy_path(folder: Path, stem: Str, number: Int) -> Path {
  "{folder}/{stem}.rescue-{number}.json"
}

// Returns the path of a copy that holds the job. A copy that holds it already isn't written again.
pub fn Rescue.save(edit self, job: Job) -> Path {
  // It writes nothing but this job, and only under a rescue copy's name.
  claim before JobFile.save(_, target, saved) {
    saved == job and any copy_path(folder, stem, _) returned named {
      target == named and folder == old @folder and stem == old @stem
    }
  }

  // The copy that it names has just been saved with this job, or read and found to hold it.
  claim if succeeds {
    any JobFile.save(_, target, saved) returned _ { target == result and saved == job }
      or any JobFile.holds(_, source, held) returned true { source == result and held == job }
  }

  edit current = @current else return @start_copy(job)
  path = copy_path(@folder, @stem, current.number)
  {
    if not current.file.holds(path, job) { current.file.save(path, job) }
  } catch e {
    if is_taken_over(e.reason) { return @start_copy(job) }
    fail e
  }

  path
}

// Whether somebody has changed or deleted the file, protected it or put something else in its
// place. Any other failure is the disk's, and another copy wouldn't help.
fn is_taken_over(reason: system.FsError) -> Bool {
  reason is :changed | :denied | :is_folder | :not_file | :invalid
}

// If this fails, the earlier copy is still ours, in case it comes back as it was.
fn Rescue.start_copy(edit self, job: Job) -> Path {
  var number = 0
  loop {
    number += 1
    path = copy_path(@folder, @stem, number)
    if io.exists(path) { continue }

    var file = JobFile.missing()
    file.save(path, job) catch e {
      if e.reason is :changed { continue }  // Somebody has just taken the name.
      if file.may_have_written() { @current = RescueFile { number, file } }
      fail e
    }

    @current = RescueFile { number, file }
    return path
  }
}
