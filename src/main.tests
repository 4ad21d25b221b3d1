// The options and the input. The other tests of the whole command are in commands/, by subject.
import server/scenarios { CommandResult, run_command, write_file }
import ./commands/tool { with_tool }
import ./helpers { file_of }

const readme: [u8] = embed "../README.md"
const led: [u8] = embed "../examples/led.txt"

fn readme_shows(text: Str) -> Bool {
  readme.contains(text.lines().map(line => "    {line}".trim_end() + "\n").join(""))
}

test "README.md's first example runs as it's shown" with scenarios {
  with_tool(() => {
    layout = led.utf8_lossy()
    faulty = run_command("-", input: layout)
    mended = run_command("-", input: layout.replace("A  . . .", "A  . . x"))
    expect faulty.exit_code == 1 and mended.exit_code == 0
    expect readme_shows(layout) and readme_shows(faulty.stdout) and readme_shows(mended.stdout)
  })
}

test "--connections lists what the board joins" with scenarios {
  with_tool(() => {
    expected = """
      Connections on the board:
        U1.1 J1.- C1.- D1.k
        U1.2 U1.6 R2.2 C1.+
        U1.3 R3.2
        U1.4 U1.8 J1.+ R1.1
        U1.5 (alone)
        U1.7 R1.2 R2.1
        R3.1 D1.a
      """
    expect run_command("--connections blinker").stdout.starts_with(expected + "\n\n")
  })
}

test "--draw shows both sides" with scenarios {
  with_tool(() => {
    expected = """
      Front (* leg, + link end, x drilled hole, | knife cut):
         1 2 3 4
      A  * + x .
      B  *|+ . .

      Back (the copper, turned over left to right):
         1 2 3 4
      A  . x + *
      B  . . +|*
      """
    input = file_of("..x. .|...", "part R1 A1 B1; link A2 B2")
    expect run_command("--draw -", input: input).stdout.starts_with(expected + "\n\n")
  })
}

test "the drawings and the connections come first, with symmetric legs as written" with scenarios {
  layout = """
    board
    A  . . . . x . . . . . .
    B  . . . . . . . . .|. .
    C  . . . . . . . . . . .
    end
    part J1 +=A1 -=C1 rigid
    part R1 A4 A6 symmetric   # across the cut
    part SW1 A9 B9
    part TP1 B11
    link B2 C2
    net VCC J1.+ R1.2
    net RESET# R1.1 SW1.1
    net GND J1.- SW1.2
    """
  expected = """
    Front (* leg, + link end, x drilled hole, | knife cut):
                         1 1
       1 2 3 4 5 6 7 8 9 0 1
    A  * . . * x * . . * . .
    B  . + . . . . . . *|. *
    C  * + . . . . . . . . .

    Back (the copper, turned over left to right):
                         1 1
       1 2 3 4 5 6 7 8 9 0 1
    A  . . * . . * x * . . *
    B  * .|* . . . . . . + .
    C  . . . . . . . . . + *

    Connections on the board:
      J1.+ R1.1
      J1.- SW1.2
      R1.2 SW1.1
      TP1.1 (alone)

    No faults: the board connects exactly the pins that are listed.
    """
  with_tool(() => {
    write_file("board.txt", layout + "\n")
    expect run_command("--draw --connections board.txt")
      == CommandResult { stdout: expected + "\n" }
  })
}

test "a strip with the wrong label is refused" with scenarios {
  with_tool(() => {
    write_file("board.txt", "board\nA  . . . .\nC  . . . .\nend\npart R1 A1 B1 symmetric\n")
    expect run_command("board.txt") == CommandResult {
      exit_code: 2,
      stderr: "stripcheck: line 3: this is strip B, but it's labeled C\n",
    }
  })
}

test "input that can't be used exits with 2" with scenarios {
  with_tool(() => {
    expect run_command("x")
      == CommandResult { exit_code: 2, stderr: "stripcheck: \"x\": no such file or folder\n" }
    expect run_command("-", input: file_of("..", "link A1 A3")) == CommandResult {
      exit_code: 2,
      stderr: "stripcheck: line 4: A3 is off the board, whose last hole is A2\n",
    }

    write_file("latin1", [0xb5])
    expect run_command("latin1")
      == CommandResult { exit_code: 2, stderr: "stripcheck: the layout isn't UTF-8 text\n" }
    expect run_command("").exit_code == 2
  })
}

test "a name can't control the terminal" with scenarios {
  with_tool(() => {
    result = run_command("-c -", input: file_of("..", each("part \u{1b}[2J A1", "\u{1b}[2J")))
    expect not (result.stdout + result.stderr).contains("\u{1b}")
  })
}
