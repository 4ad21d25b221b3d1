// The options and the input. The other tests of the whole command are in commands/, by subject.
import server/scenarios { CommandResult, run_command, write_file }
import ./commands/tool { with_tool }
import ./helpers { file_of }

test "--connections lists what the board joins" with scenarios {
  with_tool(() => {
    expected = """
      Connections on the board:
        U1.1 J1.- C1.- D1.k
        U1.2 U1.6 R2.2 C1.+
        U1.3 R3.2
        U1.4 U1.8 J1.+ R1.1
        U1.5 (alone)
        U1.7 R1.2 R2.1
        R3.1 D1.a
      """
    expect run_command("--connections blinker").stdout.starts_with(expected + "\n\n")
  })
}

test "--draw shows both sides" with scenarios {
  with_tool(() => {
    expected = """
      Front (* leg, + link end, x drilled hole, | knife cut):
         1 2 3 4
      A  * + x .
      B  *|+ . .

      Back (the copper, turned over left to right):
         1 2 3 4
      A  . x + *
      B  . . +|*
      """
    input = file_of("..x. .|...", "part R1 A1 B1; link A2 B2")
    expect run_command("--draw -", input: input).stdout.starts_with(expected + "\n\n")
  })
}

test "input that can't be used exits with 2" with scenarios {
  with_tool(() => {
    expect run_command("x")
      == CommandResult { exit_code: 2, stderr: "stripcheck: \"x\": no such file or folder\n" }
    expect run_command("-", input: file_of("..", "link A1 A3")) == CommandResult {
      exit_code: 2,
      stderr: "stripcheck: line 4: A3 is off the board, whose last hole is A2\n",
    }

    write_file("latin1", [0xb5])
    expect run_command("latin1")
      == CommandResult { exit_code: 2, stderr: "stripcheck: the layout isn't UTF-8 text\n" }
    expect run_command("").exit_code == 2
  })
}

test "a name can't control the terminal" with scenarios {
  with_tool(() => {
    result = run_command("-c -", input: file_of("..", each("part \u{1b}[2J A1", "\u{1b}[2J")))
    expect not (result.stdout + result.stderr).contains("\u{1b}")
  })
}
