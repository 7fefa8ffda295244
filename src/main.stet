// outlets FILE [--from OTHER] [--print]
//
// Lays out the wiring of a house on the terminal. The job is saved in FILE as it changes, or in a
// rescue copy beside it while that fails.
import cli
import io
import json
import screen_io { ScreenIo }
import system
import tasks
import terminal
import extra/term_ui as ui
import ./job { Job }
import ./job_file { JobFile, Unreadable }
import ./report
import ./rescue { Rescue }
import ./takeoff { Takeoff }
import ./view { RescueOutcome, SaveProblem, Screen }

// Lays out the outlets, lamps and switches of a house, and saves the job in FILE.
data Options {
  file: cli.File,
  from: cli.File?,  // start a new job as a copy of this one
  print: Bool,      // print the flags, panel schedule, cable totals and box sizes, and stop
} where from is none or not print, "--from and --print can't be used together"

Options is cli.Cli { file as "FILE", from as "--from OTHER", print as "--print" }

// The one way to write a file is to save a job, and that never comes before the file has been read
// as a job or found to be missing.
claim never uses files except [files.read, JobFile.save]
claim before JobFile.save(_, _, _) { JobFile.job returned _ }

// The limits allow any file, so these narrow it to the job's own, and to a rescue copy just after
// a save has failed.
claim never uses JobFile.save except [State.save, Rescue.save]
claim before Rescue.save(_, _) inside autosave, last_save { State.save failed _ }

// How long the program has to finish after a signal such as SIGTERM.
const time_to_stop = 5s

const save_interval = 250ms

type Failure { message: Text }

type State {
  screen: Screen,
  file: JobFile,
  rescue: Rescue,
  saved_revision: Int?,  // The revision of the job that needs no saving.

  // A save is due from then on. It's an interval after the last try, or after the view last ran
  // with nothing to save, so that a burst of changes shares one save.
  save_due_at: MonotonicTime = MonotonicTime.distant_past(),
}

fn State.is_saved(self) -> Bool { @saved_revision == @screen.app.revision }

fn State.save(edit self, path: Path) {
  claim before JobFile.save(_, target, _) { target == path }

  // The job only counts as saved once it has been.
  claim if succeeds {
    any JobFile.save(_, _, saved) returned _ { saved == @screen.app.job.value }
  } else {
    @saved_revision == old @saved_revision
  }

  @file.save(path, @screen.app.job.value)
  @saved_revision = @screen.app.revision
  @screen.save_problem = none
}

fn State.keep_copy(edit self) -> RescueOutcome {
  // A copy is only named if it holds the job as it stands.
  claim if result is :kept(named) {
    any Rescue.save(_, saved) returned path { path == named and saved == @screen.app.job.value }
  }

  path = @rescue.save(@screen.app.job.value) catch e { return :failed(e.reason) }
  :kept(path)
}

// The work goes on after a failure, with a warning in sight. Each retry checks the rescue copy too.
fn autosave(edit state: State, path: Path) {
  claim after State.save(_, _) failed _ { Rescue.save called }

  if state.is_saved() {
    state.save_due_at = Clock.monotonic() + save_interval
    return
  }

  // Neither would do alone. The timer runs the view when no key comes, but it gets no turn while
  // keys are waiting. Then each key runs the view, which reads the clock.
  var is_due = ui.every("save", save_interval) or Clock.monotonic() >= state.save_due_at

  // Ctrl-Z goes on to suspend the program, and the timer with it.
  ui.intercept_keys(event => {
    if event is :key(:char('z'), :ctrl) { is_due = true }
    false
  })

  if is_due {
    state.save(path) catch error {
      rescued = state.keep_copy()
      state.screen.save_problem = SaveProblem { error, rescued }
    }

    state.save_due_at = Clock.monotonic() + save_interval
  }
}

fn open(options: Options) -> State {
  file = JobFile.open(options.file.path())
  existing = file.job()
  rescue = Rescue.beside(options.file.setting())
  other = options.from
    else return State { screen: Screen.new(existing else Job {}), file, rescue, saved_revision: 0 }

  if existing is not none {
    fail Failure { message: "--from starts a new job, and that file has one already" }
  }

  State { screen: Screen.new(job_file.read(other.path())), file, rescue, saved_revision: none }
}

fn edit_job(options: Options) -> ui.Ending {
  path = options.file.path()
  var state = open(options)
  ending = run_on_screen(edit state, path)

  if not state.is_saved() { last_save(edit state, path) }

  app = state.screen.app
  if state.screen.wants_printout {
    io.write_stdout(report.printout(app.job.value, app.takeoff.value))
  }

  ending
}

// If this fails, it says where the job is instead.
fn last_save(edit state: State, path: Path) {
  claim after State.save(_, _) failed _ { Rescue.save called }

  // The job doesn't end with the program: it's in its own file, in the copy, or printed.
  claim State.save returned _ or Rescue.save returned _ or Console.print called

  state.save(path) catch e {
    place = match state.keep_copy() {
      :kept(rescued) => "in {rescued.display()}"
      :failed(_) => {
        Console.print(json.encode(state.screen.app.job.value))
        "printed above"
      }
    }

    fail Failure { message: "can't save the job, so it's {place}: {e.unquoted()}" }
  }
}

// Takes over the terminal, runs the view until it ends, and then puts the terminal back.
fn run_on_screen(edit state: State, path: Path) -> ui.Ending {
  options = ui.Options { uses_mouse: false, uses_alt: false }
  (ending, received) = terminal.full_screen(time_to_stop, screen => with ScreenIo = screen.io() {
    ui.run(edit state, options, (edit draft, edit provider) => with ui.View = edit provider {
      view.show(edit draft.screen)
      autosave(edit draft, path)

      // At a signal, `full_screen` cancels this task, but `ui.run` would work through the waiting
      // keys first. Yielding lets the signal be noticed, and returns false once this is canceled.
      // Quitting then drops those keys, to leave time for the last save.
      if not tasks.yield_now() { ui.quit() }
    })
  }) catch e {
    fail Failure { message: "can't use the terminal: {e}" }
  }

  // If a signal stopped the program, it exits by that signal once main has returned.
  if received is some(signal) { Signals.exit_with_signal(signal) }
  ending
}

fn run(options: Options) -> u8 {
  if options.print {
    job = job_file.read(options.file.path())
    io.write_stdout(report.printout(job, Takeoff.of(job)))
    return 0
  }

  match edit_job(options) {
    :quit => 0
    :interrupted => 130  // as a shell reports Ctrl-C
  }
}

fn main() -> u8 {
  options = cli.read<Options>("outlets") catch e { return cli.report(e) }
  run(options) catch e {
    message = match e {
      Failure(failure) => failure.message
      Unreadable(unreadable) => "that file doesn't hold a job: {unreadable.reason}"
      io.Error(problem) => problem.unquoted()
    }

    io.report(1, "outlets: {system.unquoted_line(message)}")
  }
}
