// stripcheck [--connections] [--draw] FILE
//
// Exits with 0 if the board is right, 1 if it has faults, and 2 if the layout can't be read.
import cli
import io
import printf
import system
import ./checker { diagnose }
import ./parser
import ./report

// Checks a stripboard layout against the circuit that it's meant to make.
data Options {
  file: cli.FileOrDash,  // the layout, or - for standard input
  connections: Bool,     // also list the pins that the board really connects
  draw: Bool,            // also draw the front and the back of the board
}

Options is cli.Cli {
  file as "FILE", connections as "-c --connections", draw as "-d --draw"
}

fn stop(exit_code: u8, message: Str) -> u8 {
  io.report(exit_code, "stripcheck: {system.unquoted_line(message)}")
}

fn main() -> u8 {
  options = cli.read<Options>("stripcheck") catch e { return cli.report(e) }
  input = io.reader_or_stdin(options.file.path()).read_all() catch e { return stop(2, "{e}") }
  text = input.utf8() else return stop(2, "the layout isn't UTF-8 text")
  layout = parser.parse(text) catch e { return stop(2, "line {e.line_number}: {e.message}") }

  diagnosis = diagnose(layout)
  var lines = List<Text>()
  if options.draw { lines += report.drawings(layout) }
  if options.connections { lines += report.connections(layout) }
  lines += report.findings(diagnosis)

  // Names come from the file, and mustn't be able to control the terminal.
  for line in lines { Console.print(printf.replace_control_chars(line)) }
  if diagnosis.fault_count() == 0 { 0 } else { 1 }
}
