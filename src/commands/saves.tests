// What becomes of NEW if the disk fails, the run is cut off or something else changes the file.
import file_details
import io
import sim
import server/scenarios { CommandResult, read_file, run_command, write_file }
import ./tool { faulty_blinker, needs_advice, with_tool }

test "if NEW can't be written, there's only a message" with scenarios {
  with_tool(() => {
    write_file("board.txt", needs_advice + "\n")
    expect run_command("--draw --fix-to missing/new.txt board.txt") == CommandResult {
      exit_code: 2,
      stderr: "stripcheck: \"missing/new.txt\": no such file or folder\n",
    }
  })
}

test "NEW is replaced whole or not at all, whenever the run is cut off" with scenarios {
  with_tool(() => {
    write_file("faulty", faulty_blinker)
    scenarios.check_all_or_nothing("--fix-to faulty faulty")
  })
}

test "a run that meets a failing disk exits with 2 only if it has changed no file" with scenarios {
  with_tool(() => {
    write_file("faulty", faulty_blinker)
    fixed = run_command("--fix-to - faulty").stdout
    new = each("faulty", "new.txt")
    before = read_file(new)
    good_calls = each(0..30)
    scenarios.main_host().edit_disk(disk => disk.failing_calls = [good_calls])

    result = run_command("--fix-to {new} faulty")
    scenarios.main_host().edit_disk(disk => disk.failing_calls = [])
    expect read_file(new) == if result.exit_code == 2 { before } else { fixed }
    expect (result.stdout == "") == (result.exit_code != 0)
  })
}

test "a sync that fails exits with 2 before NEW is in place, and with 3 after" with scenarios {
  with_tool(() => {
    write_file("faulty", faulty_blinker)
    fixed = run_command("--fix-to - faulty").stdout
    message = "stripcheck: \"faulty\": the system reported an error"

    scenarios.main_host().edit_disk(disk => disk.syncs_before_failure = 0)
    expect run_command("--fix-to faulty faulty")
      == CommandResult { exit_code: 2, stderr: "{message}\n" }
    expect read_file("faulty") == faulty_blinker.utf8_lossy()

    scenarios.main_host().edit_disk(disk => disk.syncs_before_failure = 1)
    expect run_command("--fix-to faulty faulty")
      == CommandResult { exit_code: 3, stderr: "{message}, but the file may have been replaced\n" }
    expect read_file("faulty") == fixed
  })
}

// A run has read its layout by its seventh file operation, and doesn't put NEW in place before its
// sixteenth. This is well inside that gap, whether or not NEW is the layout's own file.
const between_read_and_save = 10

// Runs a command, and makes a change once it has read its layout, but before it has saved.
fn run_with_edit(command: Str, change: concurrent fn()) -> CommandResult {
  sim.pause_at_file_operation(
    between_read_and_save,
    1m,
    () => run_command(command),
    _ => change(),
  ).0
}

test "a comment that's saved while --fix-to runs in place isn't lost" with scenarios {
  with_tool(() => {
    write_file("b.txt", faulty_blinker)
    edited = faulty_blinker.utf8_lossy() + "# my note\n"
    expect run_with_edit("--fix-to b.txt b.txt", () => write_file("b.txt", edited))
      == CommandResult {
        exit_code: 2,
        stderr: "stripcheck: b.txt has changed since it was read, so nothing was written\n",
      }

    expect read_file("b.txt") == edited
  })
}

type Change = written_over | replaced | removed

// What became of a change that was made during a run.
type Fate = fixed_too | refused | lost | made_afterwards

fn fate_of(change: Change, file: Str, new: Str, operation: Int) -> Fate? {
  for name in ["b.txt", "soft", "hard"] { io.remove("./{name}") }
  write_file("b.txt", faulty_blinker)
  file_details.make_symlink("b.txt", "soft")
  file_details.make_hard_link("b.txt", "hard")
  names = io.list_names(".")

  // The file keeps its size.
  edited = faulty_blinker.utf8_lossy().replace("four mistakes", "FOUR mistakes")
  (result, was_changed) = sim.pause_at_file_operation(
    operation,
    1m,
    () => run_command("--fix-to {new} {file}"),
    _ => match change {
      :written_over => write_file("b.txt", edited)
      :replaced => {
        write_file("b.txt~", edited)
        io.rename("b.txt~", "b.txt")
      }
      :removed => io.remove("b.txt")
    },
  )

  if was_changed is none { return none }
  left = if change is :removed { none } else { some(edited) }
  if result.exit_code == 2 {
    expect result.stdout == "" and read_file("b.txt") == left
    expect io.list_names(".").all(name => names.has(name))

    // A file that was removed before it was read is just missing.
    if result.stderr == "stripcheck: \"{file}\": no such file or folder\n" { return :fixed_too }
    expect result.stderr
      == "stripcheck: {new} has changed since it was read, so nothing was written\n"
    return :refused
  }

  expect result.exit_code == 0
  written = io.read_text("./{new}") catch io.Error { reason: :missing, .. } {
    return :made_afterwards
  }

  if written == edited {
    :made_afterwards
  } else if written.contains("FOUR") {
    :fixed_too
  } else {
    :lost
  }
}

test "a change to the layout's file, under any name, is only lost just before the rename"
    with scenarios {
  with_tool(() => {
    (file, new, change) = each(
      (each("b.txt", "soft"), each("b.txt", "soft"), each(Change.all)),
      ("hard", "b.txt", Change.written_over),
    )

    var fates = List<Fate>()
    while fate_of(change, file, new, fates.size + 1) is some(fate) { fates.push(fate) }

    // After its last look, the save only closes the file, checks its own and renames it.
    expect fates.count(fate => fate is :lost) <= 5
    fates.dedup()
    expect fates == [:fixed_too, :refused, :lost, :made_afterwards]
  })
}

test "a NEW that isn't the layout's file is written, whichever of the two changes" with scenarios {
  with_tool(() => {
    write_file("b.txt", faulty_blinker)
    write_file("new.txt", faulty_blinker)
    fixed = run_command("--fix-to - b.txt").stdout
    changed = each("b.txt", "new.txt")
    result = run_with_edit("--fix-to new.txt b.txt", () => write_file(changed, "# my note\n"))
    expect result.exit_code == 0
    expect read_file("new.txt") == fixed
  })
}

test "two runs that write the same NEW leave all of one's layout" with scenarios {
  with_tool(() => {
    write_file("faulty", faulty_blinker)
    scenarios.check_concurrent("--fix-to new.txt faulty", "--fix-to new.txt blinker")
  })
}
