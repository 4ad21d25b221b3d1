// These tests run the real main on a simulated machine.
import server/scenarios { CommandResult, run_command, write_file }
import ./helpers { file_of }

const blinker: [u8] = embed "../examples/blinker.txt"
const faulty_blinker: [u8] = embed "../examples/blinker-faulty.txt"

fn with_tool(scene: fn()) {
  scenarios.run(main, autostart: false, files: [("blinker", blinker.utf8_lossy())], scene)
}

test "--connections lists what the board joins" with scenarios {
  with_tool(() => {
    expected = """
      Connections on the board:
        U1.1 J1.- C1.- D1.k
        U1.2 U1.6 R2.2 C1.+
        U1.3 R3.2
        U1.4 U1.8 J1.+ R1.1
        U1.5 (alone)
        U1.7 R1.2 R2.1
        R3.1 D1.a
      """
    expect run_command("--connections blinker").stdout.starts_with(expected + "\n\n")
  })
}

test "--draw shows both sides" with scenarios {
  with_tool(() => {
    expected = """
      Front (* leg, + link end, x drilled hole, | knife cut):
         1 2 3 4
      A  * + x .
      B  *|+ . .

      Back (the copper, turned over left to right):
         1 2 3 4
      A  . x + *
      B  . . +|*
      """
    input = file_of("..x. .|...", "part R1 A1 B1; link A2 B2")
    expect run_command("--draw -", input: input).stdout.starts_with(expected + "\n\n")
  })
}

test "input that can't be used exits with 2" with scenarios {
  with_tool(() => {
    expect run_command("x")
      == CommandResult { exit_code: 2, stderr: "stripcheck: \"x\": no such file or folder\n" }
    expect run_command("-", input: file_of("..", "link A1 A3")) == CommandResult {
      exit_code: 2,
      stderr: "stripcheck: line 4: A3 is off the board, whose last hole is A2\n",
    }

    write_file("latin1", [0xb5])
    expect run_command("latin1")
      == CommandResult { exit_code: 2, stderr: "stripcheck: the layout isn't UTF-8 text\n" }
    expect run_command("").exit_code == 2
  })
}

test "a name can't control the terminal" with scenarios {
  with_tool(() => {
    result = run_command("-c -", input: file_of("..", each("part \u{1b}[2J A1", "\u{1b}[2J")))
    expect not (result.stdout + result.stderr).contains("\u{1b}")
  })
}

test "a right board passes" with scenarios {
  with_tool(() => {
    expect run_command("blinker") == CommandResult {
      stdout: "No faults: the board connects exactly the pins that are listed.\n",
    }
  })
}

test "a short has its path and its fix, from both sides" with scenarios {
  with_tool(() => {
    expected = """
      1. Short (missing cut): J.1 (VCC) is joined to J.3 (in no net)
         Path: from A2 (back A4)
               along the copper to A1 (back A5)
         Fix: cut the strip between A1 (back A5) and A2 (back A4)

      2. Short (stray link): J.1 (VCC) is joined to J.2 (GND)
         Path: from A2 (back A4)
               along the copper to A5 (back A1)
               through the link to B5 (back B1)
               along the copper to B1 (back B5)
         Fix: remove the link from A5 (back A1) to B5 (back B1)

      2 faults. Each fix assumes the ones above it.
      """
    input = file_of("..... .....", "part J A2 B1 A1; link A5 B5; net VCC J.1; net GND J.2")
    expect run_command("-", input: input) == CommandResult { exit_code: 1, stdout: expected + "\n" }
  })
}

test "each of the faulty blinker's four mistakes is one finding" with scenarios {
  with_tool(() => {
    expected = """
      1. Reversed part: D1 is the wrong way round, with D1.a at H7 (back H7)
         Fix: turn D1 round in the same holes, so that D1.a is at G7 (back G7)

      2. Short (missing cut): U1.3 (OUT) is joined to U1.6 (TIMING)
         Path: from E5 (back E9)
               along the copper to E8 (back E6)
         Fix: drill out E6 (back E8)

      3. Crowded hole: D11 (back D3) holds R1.2 and R2.1
         Fix: move R2.1 from D11 (back D3) to D12 (back D2)

      4. Break (missing link): U1.8 (VCC) doesn't reach U1.4
         No path from C8 (back C6) to F5 (back F9)
         Fix: add a link from A4 (back A10) to F4 (back F10)

      4 faults. Each fix assumes the ones above it.
      """
    write_file("faulty", faulty_blinker)
    expect run_command("faulty") == CommandResult { exit_code: 1, stdout: expected + "\n" }
  })
}

test "a fault that has no small fix still gets advice" with scenarios {
  with_tool(() => {
    expected = """
      1. Short: J.1 (P) is joined to J.2 (in no net)
         Path: from A1 (back A4)
               along the copper to A2 (back A3)
         Fix: no safe cut was found, so move J.1 or J.2 to a strip of its own

      2. No copper: A4 (back A1) is drilled out, but holds J.4
         Fix: leave out the cut at A4 (back A1)
              and cut the strip between A3 (back A2) and A4 (back A1)

      2 faults. Each fix assumes the ones above it.
      """
    input = file_of("...x", "part J A1 A2 A3 A4 rigid; net P J.1 J.3; net N J.4")
    expect run_command("-", input: input) == CommandResult { exit_code: 1, stdout: expected + "\n" }
  })
}
