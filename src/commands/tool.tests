// What the tests in this folder share. They run the real main on a simulated machine.
import server/scenarios { CommandResult, read_file, run_command, write_file }
import ../main

pub const blinker: [u8] = embed "../../examples/blinker.txt"
pub const faulty_blinker: [u8] = embed "../../examples/blinker-faulty.txt"

pub const needs_advice = """
  board
  A  . . . .
  B  . . x .
  C  . . . .
  end
  part J1 A1 B1 C1 rigid
  part J2 A1 B4 rigid
  net VCC J1.1 J2.1
  net GND J1.2 J2.2
  """

pub fn with_tool(scene: fn()) {
  scenarios.run(main.main, autostart: false, files: [("blinker", blinker.utf8_lossy())], scene)
}

pub fn expect_faults(layout: Str, findings: Str) {
  with_tool(() => {
    write_file("board.txt", layout + "\n")
    expect run_command("board.txt") == CommandResult { exit_code: 1, stdout: findings + "\n" }
  })
}

// Expects `--fix-to -` to print this layout, with the usual report and these last lines beside it.
pub fn expect_fixed(
  layout: Str,
  fixed: Str,
  last_lines: Str,
  options: Str = "",
  exit_code: u8 = 0,
) {
  with_tool(() => {
    write_file("board.txt", layout)
    usual = run_command("board.txt").stdout
    expect run_command("--fix-to - {options} board.txt")
      == CommandResult { exit_code, stdout: fixed, stderr: "{usual}{last_lines}\n" }
    expect read_file("board.txt") == layout and read_file("-") is none
  })
}
