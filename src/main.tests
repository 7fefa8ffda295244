// These tests run the real main on a simulated machine, where waiting takes no time.
import sim
import system { FakeDisk }
import tasks
import extra/tui
import server/scenarios {
  HostProcess, becomes_true, read_file, run_command, start_command, wait, write_file,
}
import ./by_keys/tester { down, right }
import ./samples { cottage }

fn screen(process: HostProcess) -> Text {
  var pane = tui.Pane.new(80, 24, 0)
  _ = pane.push(process.terminal_output().bytes)
  pane.frame(0).text()
}

// Types the keys, and waits for the screen to show the text.
fn press(process: HostProcess, keys: Str, expected: Str) {
  process.type_text(keys)
  expect becomes_true(2s, () => screen(process).contains(expected))
}

fn start(arguments: Str) -> HostProcess {
  process = start_command(arguments, has_terminal: true)
  press(process, "", "1 Plan")
  process
}

fn quit(process: HostProcess) -> Int? {
  process.type_text("q")
  process.wait_for_exit(5s)
}

fn saved_boxes(name: Str) -> List<Text> {
  saved = read_file(name) else return []
  job = json.decode<Job>(saved) catch e { panic("the saved job is damaged: {e}") }
  job.boxes.map(box => box.name())
}

// Whether it has left the full screen.
fn is_put_back(process: HostProcess) -> Bool { process.terminal_output().contains("\x1b[?1049l") }

// What it printed once it had left the full screen.
fn last_words(process: HostProcess) -> Text {
  process.terminal_output().cut_text("\x1b[?1049l").1 else panic("it's still on the full screen")
}

fn printed_boxes(process: HostProcess) -> Size? {
  line = try last_words(process).lines().first_where(line => line.contains("\{"))
  job = json.decode<Job>(line) catch e { panic("the printed job is damaged: {e}") }
  job.boxes.size
}

fn on_machine(scene: fn()) { scenarios.run(main, autostart: false, scene) }

test "a job is saved at once on quitting, opens again and can be printed" with scenarios {
  on_machine(() => {
    first = start("a.json")
    first.type_text("l")
    expect quit(first) == 0 and saved_boxes("a.json") == ["L1"] and is_put_back(first)

    second = start("a.json")
    press(second, right + "j", "J2 junction")
    expect quit(second) == 0

    printed = run_command("a.json --print")
    expect printed.exit_code == 0 and printed.stdout.contains("J2 doesn't trace back to a breaker.")
  })
}

test "changes and undos are saved as they're made, so a kill loses nothing" with scenarios {
  on_machine(() => {
    process = start("a.json")
    process.type_text("l{right}l")
    expect becomes_true(1s, () => saved_boxes("a.json") == ["L1", "L2"])
    process.type_text("u")
    expect becomes_true(1s, () => saved_boxes("a.json") == ["L1"])
    process.signal(:kill)
    expect saved_boxes("a.json") == ["L1"]
  })
}

test "a change that leaves the boxes alone is saved too, within a quarter of a second"
    with scenarios {
  on_machine(() => {
    process = start("a.json")
    for count in 1..=4 {
      process.type_text("w{right}\r")

      // The simulation may resume a task a little late.
      expect becomes_true(270ms, () => read_file("a.json")?.contains("#".repeat(count + 1)) == true)
    }
  })
}

test "the last change is saved after Ctrl-C or a signal" with scenarios {
  on_machine(() => {
    interrupted = start("a.json")
    interrupted.type_text("l\x03")
    expect interrupted.wait_for_exit(5s) == 130 and saved_boxes("a.json") == ["L1"]

    terminated = start("b.json")
    press(terminated, "j", "J1 junction")
    terminated.signal(:term)
    _ = terminated.wait_for_exit(10s)
    expect saved_boxes("b.json") == ["J1"] and is_put_back(terminated) and is_put_back(interrupted)
  })
}

test "of two copies that change one job, one saves, and the other says that it can't"
    with scenarios {
  on_machine(() => {
    (first, second) = (start("a.json"), start("a.json"))
    first.type_text("l")
    second.type_text("j")
    expect becomes_true(2s, () => [first, second].any(each => screen(each).contains("NOT SAVED")))
    (winner, loser) = if saved_boxes("a.json") == ["L1"] {
      (first, second)
    } else {
      (second, first)
    }

    saved = saved_boxes("a.json")
    expect quit(winner) == 0 and quit(loser) == 1
    expect saved_boxes("a.json") == saved and saved.size == 1
    expect (saved + saved_boxes("a.rescue-1.json")).sorted() == ["J1", "L1"]
    expect last_words(loser).contains("a.rescue-1.json")
  })
}

test "a full disk is reported, and the save is made once there's room" with scenarios {
  on_machine(() => {
    process = start("a.json")
    scenarios.main_host().edit_disk(disk => disk.free_bytes = 0)
    press(process, "l", "NOT SAVED")
    scenarios.main_host().edit_disk(disk => disk.free_bytes = 1 << 20)
    expect becomes_true(2s, () => not screen(process).contains("NOT SAVED"))
    expect saved_boxes("a.json") == ["L1"] and quit(process) == 0
  })
}

test "--from copies a job, but never over another" with scenarios {
  on_machine(() => {
    original = start("a.json")
    original.type_text("l")
    expect quit(original) == 0
    expect quit(start("b.json --from a.json")) == 0 and saved_boxes("b.json") == ["L1"]

    changed = start("b.json")
    changed.type_text(right + "j")
    expect quit(changed) == 0 and saved_boxes("a.json") == ["L1"]

    again = run_command("b.json --from a.json")
    expect again.exit_code == 1 and again.stderr.contains("has one already")
    expect saved_boxes("b.json") == ["L1", "J2"]
  })
}

test "a pick is saved, printed and copied by --from" with scenarios {
  on_machine(() => {
    write_file("a.json", cottage)
    original = start("a.json")
    press(original, right.repeat(20) + down.repeat(28) + "b22.5\r", "use 1-gang 22.5 cu in*")
    expect quit(original) == 0 and quit(start("b.json --from a.json")) == 0

    printed = run_command("a.json --print")
    expect printed.stdout.contains("O7   outlet        6        2  18.00  1-gang 22.5 cu in*  ")
    expect printed.stdout.contains("\n1  1-gang 22.5 cu in\n")
    expect run_command("b.json --print") == printed
  })
}

test "a file that isn't a sound job is left alone" with scenarios {
  contents = each(
    "shopping list",
    `{"name":"another program's"}`,
    `{"plan":{"rows":["#?#"]}}`,
    `{"plan":{"corner":{"x":500,"y":0},"rows":["##"]}}`,
    `{"panel":{"x":9223372036854775807,"y":0}}`,
    `{"runs":[{"from":"panel","to":{"box":1}}]}`,
    `{"limits":{"reach":0}}`,
    `{"boxes":[{"number":1,"at":{"x":0,"y":0},"circuit":1,"device":"junction","pick":18}]}`,
    `{"plan":{"rows":["#"]},"boxes":[{"number":1,"at":{"x":0,"y":1},"circuit":1,"device":`
      + `{"appliance":["north",{"name":"","load":0,"supply":"volts_120"}]}}]}`,
  )

  on_machine(() => {
    write_file("a.json", contents)
    result = run_command("a.json")
    expect result.exit_code == 1 and result.stderr.contains("doesn't hold a job")
    expect read_file("a.json") == contents and file_names() == ["a.json"]
  })
}

test "it says so if there's no terminal, or nothing to print" with scenarios {
  on_machine(() => {
    editing = run_command("a.json")
    expect editing.exit_code == 1 and editing.stderr.contains("can't use the terminal")
    printing = run_command("a.json --print")
    expect printing.exit_code == 1 and printing.stderr.contains("no such file")
    expect file_names().is_empty()
  })
}

test "P quits and prints" with scenarios {
  on_machine(() => {
    process = start("a.json")
    process.type_text("lP")
    expect process.wait_for_exit(5s) == 0 and process.terminal_output().contains("PANEL SCHEDULE")
  })
}

test "the README's example opens and prints" with scenarios {
  on_machine(() => {
    write_file("cottage.json", cottage)
    process = start("lot.json --from cottage.json")
    press(process, "", "Flags (5)")
    expect quit(process) == 0
    expect run_command("lot.json --print").stdout.contains("3 circuits, 2,100 VA in all.")
  })
}

test "a dryer and its breaker are saved, and print as they did on the screen" with scenarios {
  on_machine(() => {
    write_file("lot.json", cottage)
    process = start("lot.json")
    press(process, right.repeat(58) + down.repeat(28) + "]]]]fDryer\r5000\r{down}{down}\rh", "A19")
    press(process, "3{down.repeat(3)}trr", "5000   5760  Dryer")
    shown = screen(process)
      .lines()
      .filter(line => line.contains("VA") or line.contains("Dryer"))
      .map(line => "{line.trim()}")
    expect quit(process) == 0 and shown.size == 4

    printed = run_command("lot.json --print").stdout
    expect shown.all(line => printed.contains(line)) and printed.contains("5 flags.")
    expect printed.contains("Leg A carries 3,600 VA, and leg B 3,500 VA.")
    expect printed.contains(`Panel-A19  10/3     8'8"  wall     2 hots, neutral`)
    expect printed.contains(
      "4        1  22.50  appliance 30.3 cu in   Closet: Dryer, 5000 VA, 240 V with neutral"
    )
  })
}

test "the README's example prints what the README shows" with scenarios {
  on_machine(() => {
    write_file("cottage.json", cottage)
    printed = run_command("cottage.json --print").stdout
    expect printed.starts_with("""
      FLAGS
      5 flags.
      Not measured: Closet.

           At x, y  What's wrong
      17'0", 11'0"  S3 needs 24.00 cu in, and no 1-gang box in stock is that large.
      16'0", 11'0"  S4 needs 24.00 cu in, and no 1-gang box in stock is that large.
      16'0", 14'0"  Living room: 0'9" of wall is out of reach of an outlet.
      25'6", 14'0"  Hall: 2'0" of wall is out of reach of an outlet.
      19'0", 14'0"  Hall: 5'6" of wall is out of reach of an outlet.

      PANEL SCHEDULE
      3 circuits, 2,100 VA in all.
      Leg A carries 1,100 VA, and leg B 1,000 VA.

      No.  Amps  AWG  Outlets  Lamps  Switches  Load VA  Limit  Serves
        1    15   14        0      2         4      200   1440  Lights: Hall, Living room
        2    20   12        5      0         0      900   1920  Outlets: Living room
        3    15   14        5      1         1     1000   1440  Bedroom, Hall

      CABLE
      14/2  11 runs  125'0"  buy 138 ft, with 10% for waste
      14/4  2 runs    44'6"  buy 49 ft, with 10% for waste
      12/2  5 runs    97'6"  buy 108 ft, with 10% for waste
      """)
    expect printed.contains("""
      10  1-gang 18 cu in
       3  1-gang 20.3 cu in
       2  1-gang, none in stock
       3  ceiling 15.5 cu in
      """)
  })
}

test "a job that was saved with a ceiling of 9 inches prints as it is" with scenarios {
  on_machine(() => {
    saved = cottage.utf8_lossy().replace(`"ceiling_height": 96`, `"ceiling_height": 9`)
    write_file("lot.json", saved)
    printed = run_command("lot.json --print").stdout
    expect printed.contains(" 0'9\"\n") and printed.contains("buy 89 ft")
  })
}

test "the last change is saved before Ctrl-Z suspends the program" with scenarios {
  on_machine(() => {
    process = start("a.json")
    process.type_text("l\x1a")
    expect becomes_true(270ms, () => saved_boxes("a.json") == ["L1"])
  })
}

test "whichever control key follows a change, and wherever, it's saved in time" with scenarios {
  (key, to_dialog_tool_or_page) = (each(0..32), each("", "n", "w", "6"))
  on_machine(() => {
    process = start("a.json")
    process.type_text("l{to_dialog_tool_or_page}{Char(u8(key))}")
    expect becomes_true(270ms, () => saved_boxes("a.json") == ["L1"])
  })
}

test "another window's change isn't replaced, even if this one began with the same change"
    with scenarios {
  on_machine(() => {
    (first, second) = (start("a.json"), start("a.json"))
    second.type_text("l")
    expect quit(second) == 0
    press(first, "l", "NOT SAVED")
    press(first, right + "j", "J2 junction")
    exit_code = quit(first)
    expect saved_boxes("a.json") == ["L1"] and exit_code == 1
  })
}

// The cottage has 18 boxes. The cursor is left on bare floor, with more to its right.
fn start_cottage(name: Str = "lot.json") -> HostProcess {
  write_file(name, cottage)
  start_on_floor(name)
}

fn start_on_floor(name: Str) -> HostProcess {
  process = start(name)
  process.type_text((right + down).repeat(3))
  process
}

test "with a job open twice, the window that can't save keeps a rescue copy" with scenarios {
  pause = each(0s, 1s)
  on_machine(() => {
    (first, second) = (start_cottage(), start_on_floor("lot.json"))
    second.type_text("l")
    expect quit(second) == 0
    left_by_second = read_file("lot.json")

    first.type_text("l")
    wait(pause)
    first.type_text("{right}l{right}j")
    wait(1s)
    first.signal(:kill)
    expect read_file("lot.json") == left_by_second and saved_boxes("lot.json").size == 19
    expect saved_boxes("lot.rescue-1.json").size == 21
    expect run_command("lot.rescue-1.json --print").stdout.contains("J21")
  })
}

// What the user does, or what another program does to one of `names`.
type Step = place_lamp | undo | spoil(NameIndex) | delete(NameIndex) | put_job_back
type NameIndex = Int where 0 <= it < 3
type Steps = List<Step> where it.size <= 12

const names: List<Text> = ["lot.json", "lot.rescue-1.json", "lot.rescue-2.json"]

// What a file holds. A job is known by its count of boxes.
type Held = job(Int) | theirs

// What the folder should hold once the program has had time to save, by NOTES.md's rules for files
// and rescue copies.
type FolderModel {
  files: Map<Text, Held> = Map.of_pairs([("lot.json", Held.job(18))]),
  boxes: Int = 18,
  last_saved: Int = 18,
  is_unsaved: Bool = false,
  rescue: Text? = none,
}

fn FolderModel.follow(edit self, step: Step) {
  match step {
    :place_lamp => (@boxes, @is_unsaved) = (@boxes + 1, true)
    :undo => if @boxes > 18 { (@boxes, @is_unsaved) = (@boxes - 1, true) }
    :spoil(index) => @files[names[index]] = :theirs
    :delete(index) => _ = @files.swap_remove(names[index])
    :put_job_back => @files["lot.json"] = :job(@last_saved)
  }

  if @rescue is some(name) and @files.get(name) is not some(:job(_)) { @rescue = none }
  if not @is_unsaved { return }
  if @files.get("lot.json") == :job(@last_saved) {
    @files["lot.json"] = :job(@boxes)
    (@last_saved, @is_unsaved) = (@boxes, false)
    return
  }

  var number = 1
  while @files.has("lot.rescue-{number}.json") { number += 1 }
  name: Text = copy @rescue else "lot.rescue-{number}.json"
  @files[name] = :job(@boxes)
  @rescue = name
}

fn file_names() -> List<Text> {
  scenarios.main_host().edit_disk(disk => disk.files.keys()).sorted()
}

fn folder_contents() -> Map<Text, Held> {
  Map.of(file_names(), name => {
    (name, if read_file(name) == "mine" { Held.theirs } else { :job(saved_boxes(name).size) })
  })
}

test "whatever others do to the files, each change is in the one that's named, and theirs stay" (
  steps: Steps,
) with scenarios {
  on_machine(() => {
    process = start_cottage()
    var model = FolderModel {}, last_saved = copy cottage
    for step in steps {
      match step {
        :place_lamp => process.type_text("l{right}")
        :undo => process.type_text("u")
        :spoil(index) => write_file(names[index], "mine")
        :delete(index) => scenarios.remove_file(names[index])
        :put_job_back => write_file("lot.json", last_saved)
      }

      model.follow(step)
      wait(400ms)
      expect folder_contents() == model.files

      shown = screen(process)
      expect shown.contains("NOT SAVED") == model.is_unsaved
      expect shown.count(".rescue-") == if model.is_unsaved { 1 } else { 0 }
      if model.is_unsaved and model.rescue is some(name) { expect shown.contains(name) }
      if read_file("lot.json") is some(text) and text != "mine" { last_saved = text.into_bytes() }
    }
  })
}

test "a copy takes the lowest number whose name nothing has" with scenarios {
  on_machine(() => {
    write_file("lot.rescue-1.json", "notes")
    write_file("lot.rescue-2.json/inside", "")
    write_file("lot.rescue-4.json", "")
    process = start_cottage()
    write_file("lot.json", "mine")
    press(process, "l", "Rescue copy: lot.rescue-3.json")
    expect saved_boxes("lot.rescue-3.json").size == 19 and read_file("lot.rescue-1.json") == "notes"
    expect read_file("lot.rescue-2.json/inside") == "" and read_file("lot.rescue-4.json") == ""
  })
}

test "a copy that somebody changes is left to them, and another is started" with scenarios {
  on_machine(() => {
    process = start_cottage()
    write_file("lot.json", "mine")
    press(process, "l", "Rescue copy: lot.rescue-1.json")
    write_file("lot.rescue-1.json", "notes")
    press(process, right + "l", "Rescue copy: lot.rescue-2.json")
    expect saved_boxes("lot.rescue-2.json").size == 20 and read_file("lot.rescue-1.json") == "notes"
  })
}

test "once the job's own file is back, it's saved and the copy is left as it is" with scenarios {
  on_machine(() => {
    process = start_cottage()
    scenarios.remove_file("lot.json")
    press(process, "l", "Rescue copy: lot.rescue-1.json")
    expect saved_boxes("lot.rescue-1.json").size == 19 and read_file("lot.json") is none

    write_file("lot.json", cottage)
    expect becomes_true(1s, () => not screen(process).contains("NOT SAVED"))
    expect saved_boxes("lot.json").size == 19 and not screen(process).contains("rescue")
    process.type_text(right + "l")
    expect quit(process) == 0
    expect saved_boxes("lot.json").size == 20 and saved_boxes("lot.rescue-1.json").size == 19
  })
}

test "no copy is made while saves work" with scenarios {
  on_machine(() => {
    process = start_cottage()
    process.type_text("l")
    expect quit(process) == 0 and file_names() == ["lot.json"]
  })
}

test "the warning can be read on each page, however long the folder's name is" with scenarios {
  folder = "a long name for a folder/".repeat(100).replace(" ", "-")
  (name, rescue_name) = each(
    ("twenty-letters1.json", "twenty-letters1.rescue-1.json"),
    ("家".repeat(20), "家".repeat(20) + ".rescue-1.json"),
  )

  on_machine(() => {
    process = start_cottage(folder + name)
    write_file(folder + name, "mine")
    press(process, "l", "NOT SAVED")
    for keys in ["2", "3", "4", "5", "6", "?", "1n"] {
      process.type_text(keys)
      wait(50ms)
      shown = screen(process).lines().map(line => copy line.trim())
      expect shown[1..4].join(" ").contains("NOT SAVED: {name}: it has changed since it was read")
      expect shown.has("Rescue copy: {rescue_name}")
    }

    process.type_text("\x03")
    expect process.wait_for_exit(5s) == 1 and last_words(process).contains(folder + rescue_name)
    expect saved_boxes(folder + rescue_name).size == 19
  })
}

test "the last undo gets to the copy, which the error names in place of printing the job"
    with scenarios {
  on_machine(() => {
    process = start_cottage()
    write_file("lot.json", "mine")
    process.type_text("l{right}l")
    expect becomes_true(270ms, () => screen(process).contains("lot.rescue-1.json"))
    process.type_text("uq")
    expect process.wait_for_exit(5s) == 1 and printed_boxes(process) is none
    expect last_words(process).contains("it's in ./lot.rescue-1.json: lot.json: it has changed")
    expect file_names() == ["lot.json", "lot.rescue-1.json"] and read_file("lot.json") == "mine"
    expect saved_boxes("lot.rescue-1.json").size == 19
  })
}

test "the last change gets to the copy however the program is stopped" with scenarios {
  way = each("q", "P", "\x03", "\x1a", "term", "hup", "int")
  on_machine(() => {
    process = start_cottage()
    write_file("lot.json", "mine")
    press(process, "l", "L19 lamp")
    match way {
      "term" => process.signal(:term)
      "hup" => process.signal(:hup)
      "int" => process.signal(:int)
      else => process.type_text(way)
    }

    // That's sooner than the timer.
    expect becomes_true(100ms, () => saved_boxes("lot.rescue-1.json").size == 19)
  })
}

test "with no folder there's no copy either, and the job is printed" with scenarios {
  on_machine(() => {
    process = start_cottage("jobs/lot.json")
    scenarios.main_host().run_function(() => {
      io.remove_tree("jobs") catch e { panic("{e}") }
    })

    press(process, "l", "There's no rescue copy either: no such file or folder")
    expect screen(process).contains("NOT SAVED") and not screen(process).contains("rescue-")
    expect quit(process) == 1 and printed_boxes(process) == 19 and file_names().is_empty()
  })
}

test "on a full disk, the job is printed unless the copy holds it as it stands" with scenarios {
  (keys, printed) = each(("", none), ("l", some(20)), ("lu", none))
  on_machine(() => {
    process = start_cottage()
    write_file("lot.json", "mine")
    press(process, "l" + right, "Rescue copy")
    scenarios.main_host().edit_disk(disk => disk.free_bytes = 0)
    process.type_text(keys)
    expect quit(process) == 1 and printed_boxes(process) == printed
    expect last_words(process).contains("rescue-") == (printed is none)
    expect saved_boxes("lot.rescue-1.json").size == 19
  })
}

test "a copy that couldn't be written is tried again, and isn't named meanwhile" with scenarios {
  on_machine(() => {
    process = start_cottage()
    write_file("lot.json", "mine")
    press(process, "l", "Rescue copy")
    scenarios.main_host().edit_disk(disk => disk.free_bytes = 0)
    press(process, right + "l", "There's no rescue copy either")
    expect not screen(process).contains("rescue-")
    scenarios.main_host().edit_disk(disk => disk.free_bytes = 1 << 20)
    press(process, "", "Rescue copy: lot.rescue-1.json")
    expect saved_boxes("lot.rescue-1.json").size == 20
  })
}

test "a copy that's spoiled just before the end isn't relied on" with scenarios {
  on_machine(() => {
    process = start_cottage()
    write_file("lot.json", "mine")
    press(process, "l", "Rescue copy")
    write_file("lot.rescue-1.json", "notes")
    expect quit(process) == 1 and last_words(process).contains("lot.rescue-2.json")
    expect saved_boxes("lot.rescue-2.json").size == 19 and read_file("lot.rescue-1.json") == "notes"
  })
}

test "windows that need a copy at the same time each keep their own" with scenarios {
  on_machine(() => {
    windows = [start_cottage(), start_on_floor("lot.json"), start_on_floor("lot.json")]
    write_file("lot.json", "mine")

    // Their first copies are alike, and then each window adds a different number of boxes.
    for window in windows { window.type_text("l") }
    wait(400ms)
    for index, window in windows { window.type_text("{right}j".repeat(index + 1)) }
    wait(400ms)

    expect file_names().size == 4
    for index, window in windows {
      name = file_names().first_where(name => screen(window).contains("Rescue copy: {name}"))
      expect saved_boxes(name else panic("it names no copy")).size == 20 + index
    }
  })
}

// Places a lamp, and calls `interrupt` just before one of the file operations that save it.
// Returns false if there weren't that many.
fn interrupt_save(process: HostProcess, interrupt: concurrent fn()) -> Bool {
  operation = each(1..=40)
  (_, interrupted) = sim.pause_at_file_operation(
    operation,
    1m,
    () => {
      process.type_text("l")
      wait(400ms)
    },
    _ => interrupt(),
  )

  if operation == 40 { expect interrupted is none }  // So no operation was left out.
  interrupted is not none
}

test "a signal in the middle of a save loses nothing, and makes no needless copy" with scenarios {
  is_spoiled = each(false, true)
  on_machine(() => {
    process = start("a.json")
    if is_spoiled { write_file("a.json", "mine") }
    _ = interrupt_save(process, () => process.signal(:term))

    holder = if is_spoiled { "a.rescue-1.json" } else { "a.json" }
    expect becomes_true(1s, () => saved_boxes(holder) == ["L1"])
    wait(1s)
    expect file_names().size == if is_spoiled { 2 } else { 1 }
  })
}

test "a file that takes the copy's name while it's being made isn't replaced" with scenarios {
  on_machine(() => {
    process = start("a.json")
    write_file("a.json", "mine")
    if interrupt_save(process, () => write_file("a.rescue-1.json", "notes")) {
      expect quit(process) == 1 and read_file("a.rescue-1.json") == "notes"
      expect saved_boxes("a.rescue-2.json") == ["L1"]
    }
  })
}

test "a file that takes a new job's name while it's being made isn't replaced" with scenarios {
  on_machine(() => {
    process = start("a.json")
    if interrupt_save(process, () => write_file("a.json", "notes")) {
      expect read_file("a.json") == "notes"
    }
  })
}

test "another program that's stuck in its own save doesn't keep a change out of the copy"
    with scenarios {
  is_new = each(false, true)
  on_machine(() => {
    if not is_new { write_file("a.json", `{"boxes":[]}`) }
    process = start("a.json")
    (_, kept) = tasks.all(
      () => scenarios.main_host().run_function(() => {
        io.save_with("a.json", _ => {
          _ = tasks.sleep(3s)
          fail io.error("a.json", :canceled)
        }) catch _ {}
      }),
      () => {
        process.type_text("l")
        wait(1s)
        saved_boxes("a.rescue-1.json")
      },
    )

    expect kept == ["L1"]
    expect quit(process) == 0 and saved_boxes("a.json") == ["L1"]
  })
}

// Runs the view and its saves as they run while keys are waiting, when no timer gets a turn.
type Backlog { state: State, session: ui.Session }

fn Backlog.new() -> Backlog {
  state = State {
    screen: Screen.new(Job {}),
    file: JobFile.missing(),
    rescue: Rescue.beside("a.json"),
    saved_revision: 0,
  }

  Backlog { state, session: ui.Session.new((80, 24)) }
}

fn Backlog.press(edit self, keys: Str) {
  @session.send_keys(keys, uses_alt: false)
  _ = @session.render((edit provider) => with ui.View = edit provider {
    view.show(edit @state.screen)
    autosave(edit @state, "a.json")
  })
}

// The last of these is a sequence that isn't any key.
const backlog_keys: List<Text> = [
  right,
  "{right}j",
  "{right}l",
  "u",
  "U",
  "x",
  "w{down}\r",
  "n",
  "\r",
  "5",
  "1",
  "\x1b[99~",
]

type KeyMilliseconds = Int where 0 <= it <= 700

test "whatever keys are waiting, a change that's a second old is in the file or the copy" (
  steps: [(u8, KeyMilliseconds); 20],
  is_spoiled: Bool,
) with Fs, Disk, FileInfo, FileControl = FakeDisk.new() {
  if is_spoiled { io.save("a.json", "mine") }
  holder: Path = if is_spoiled { "a.rescue-1.json" } else { "a.json" }
  var backlog = Backlog.new(), versions: List<(MonotonicTime, Job)> = [(Clock.monotonic(), Job {})]
  for (choice, milliseconds) in steps {
    backlog.press(backlog_keys[choice % backlog_keys.size])
    versions.push((Clock.monotonic(), backlog.state.screen.app.job.value))
    _ = tasks.sleep(Duration.from_ms(milliseconds))

    now = Clock.monotonic()
    owed = versions.find_last_where(((made_at, _)) => now - made_at >= 1s) else continue
    saved = if io.exists(holder) { job_file.read(holder) } else { Job {} }
    expect versions[owed..].any(((_, job)) => job == saved)
  }
}

test "changes that come at once don't each wait for a save of their own"
    with Fs, Disk, FileInfo, FileControl = FakeDisk.new() {
  var backlog = Backlog.new()
  backlog.press("j{right}".repeat(20))
  expect backlog.state.screen.app.job.boxes.size == 20 and not io.exists("a.json")
}
