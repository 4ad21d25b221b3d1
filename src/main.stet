// stripcheck [--connections] [--draw] [--fix-to NEW [--skip LIST]] FILE
//
// Exits with 0 if the board is right, 1 if it has faults, and 2 if the layout can't be read, LIST
// can't be used, or NEW can't be written or is the layout's own file and has changed.
// With --fix-to, 0 and 1 are about the board that's written, and 3 means that the disk failed once
// NEW was in place.
import cli
import io
import printf
import system
import ./checker { diagnose }
import ./parser { ParseError, parse_source }
import ./report
import ./rewrite { with_fixes_made }
import ./saving { Changed, Unsynced, read_original, write_layout }
import ./selection { select_fixes }
import ./skip_lists { BadList, parse_skip_lists }
import ./tally { tally }
import ./views

// Checks a stripboard layout against the circuit that it's meant to make.
data Options {
  file: cli.FileOrDash,     // the layout, or - for standard input
  connections: Bool,        // also list the pins that the board really connects
  draw: Bool,               // also draw the front and the back of the board
  fix_to: cli.FileOrDash?,  // write the layout to NEW with the fixes made, as in --fix-to new.txt
  skip: List<Text>,         // leave out these findings' fixes, as in --fix-to new.txt --skip 2,6
} where skip.is_empty() or fix_to is not none, "--skip only goes with --fix-to"

Options is cli.Cli {
  file as "FILE",
  connections as "-c --connections",
  draw as "-d --draw",
  fix_to as "--fix-to NEW",
  skip as "--skip LIST"
}

// Whether the fixed layout takes standard output, which leaves standard error for the report.
fn Options.prints_layout(self) -> Bool { @fix_to is some(new) and new.path() is none }

fn main() -> u8 {
  // Nothing but `write_layout` changes a file, and a run that it has worked for never exits with 2.
  claim never uses files except [files.read, write_layout]
  claim if result == 2 { write_layout never returned _ }

  // It's only called if the user asked, and with text that has been read back.
  claim before write_layout(_, _, _) {
    last cli.read<Options> returned given and given.fix_to is not none
  }

  claim before write_layout(_, text, _) { last with_fixes_made returned file and file.text == text }

  // The fixes in that text are the ones that were chosen for the lists that the user gave.
  claim before with_fixes_made(_, _, selection) {
    last select_fixes returned chosen and identical(chosen, selection)
  }

  claim before select_fixes(_, _, skipped) {
    last parse_skip_lists returned numbers and numbers == skipped
  }

  claim before parse_skip_lists(lists, _) {
    last cli.read<Options> returned given and given.skip == lists
  }

  options = cli.read<Options>("stripcheck") catch e { return cli.report(e) }

  outcome = run(options) catch e {
    // Only a save that's `Unsynced` can have changed a file.
    return match e {
      io.Error(cause) => stop(2, "{cause}")
      NotText(_) => stop(2, "the layout isn't UTF-8 text")
      ParseError(mistake) => stop(2, "line {mistake.line_number}: {mistake.message}")
      BadList(list) => stop(2, "--skip: {list.message}")
      Changed(file) => stop(2, "{file.name} has changed since it was read, so nothing was written")
      Unsynced(save) => stop(3, "{save.cause}, but the file may have been replaced")
    }
  }

  for line in outcome.lines {
    // Names come from the file, and mustn't be able to control the terminal.
    shown = printf.replace_control_chars(line)
    if options.prints_layout() { io.print_error(shown) } else { Console.print(shown) }
  }

  if outcome.faults_left == 0 { 0 } else { 1 }
}

fn stop(exit_code: u8, message: Str) -> u8 {
  io.report(exit_code, "stripcheck: {system.unquoted_line(message)}")
}

data NotText {}

// The report, and how many faults the board has once any fixes are made.
data Outcome { lines: List<Text>, faults_left: Int }

// Leaves the report for main to print, so that a run that fails prints only its message.
fn run(options: Options) -> Outcome {
  original = read_original(options.file.path(), options.fix_to?.path())
  source = parse_source(original.bytes.utf8() else fail NotText {})
  diagnosis = diagnose(source.layout)
  var lines = List<Text>()
  if options.draw { lines += views.drawings(source.layout) }
  if options.connections { lines += views.connections(source.layout) }
  lines += report.findings(diagnosis)

  new = options.fix_to else return Outcome { lines, faults_left: diagnosis.fault_count() }
  skipped = parse_skip_lists(options.skip, diagnosis.fault_count())
  selection = select_fixes(source.layout, diagnosis, skipped)
  fixed = with_fixes_made(source, diagnosis, selection)
  write_layout(new, fixed.text, original)

  lines += tally(new.text(), diagnosis, selection.left_out, fixed.faults_left)
  Outcome { lines, faults_left: fixed.faults_left }
}
