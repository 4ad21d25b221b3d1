// These tests run the real main on a simulated machine.
import file_details
import io
import sim
import server/scenarios { CommandResult, read_file, run_command, write_file }
import ./helpers { file_of }

const blinker: [u8] = embed "../examples/blinker.txt"
const faulty_blinker: [u8] = embed "../examples/blinker-faulty.txt"

fn with_tool(scene: fn()) {
  scenarios.run(main, autostart: false, files: [("blinker", blinker.utf8_lossy())], scene)
}

test "--connections lists what the board joins" with scenarios {
  with_tool(() => {
    expected = """
      Connections on the board:
        U1.1 J1.- C1.- D1.k
        U1.2 U1.6 R2.2 C1.+
        U1.3 R3.2
        U1.4 U1.8 J1.+ R1.1
        U1.5 (alone)
        U1.7 R1.2 R2.1
        R3.1 D1.a
      """
    expect run_command("--connections blinker").stdout.starts_with(expected + "\n\n")
  })
}

test "--draw shows both sides" with scenarios {
  with_tool(() => {
    expected = """
      Front (* leg, + link end, x drilled hole, | knife cut):
         1 2 3 4
      A  * + x .
      B  *|+ . .

      Back (the copper, turned over left to right):
         1 2 3 4
      A  . x + *
      B  . . +|*
      """
    input = file_of("..x. .|...", "part R1 A1 B1; link A2 B2")
    expect run_command("--draw -", input: input).stdout.starts_with(expected + "\n\n")
  })
}

test "input that can't be used exits with 2" with scenarios {
  with_tool(() => {
    expect run_command("x")
      == CommandResult { exit_code: 2, stderr: "stripcheck: \"x\": no such file or folder\n" }
    expect run_command("-", input: file_of("..", "link A1 A3")) == CommandResult {
      exit_code: 2,
      stderr: "stripcheck: line 4: A3 is off the board, whose last hole is A2\n",
    }

    write_file("latin1", [0xb5])
    expect run_command("latin1")
      == CommandResult { exit_code: 2, stderr: "stripcheck: the layout isn't UTF-8 text\n" }
    expect run_command("").exit_code == 2
  })
}

test "a name can't control the terminal" with scenarios {
  with_tool(() => {
    result = run_command("-c -", input: file_of("..", each("part \u{1b}[2J A1", "\u{1b}[2J")))
    expect not (result.stdout + result.stderr).contains("\u{1b}")
  })
}

test "a right board passes" with scenarios {
  with_tool(() => {
    expect run_command("blinker") == CommandResult {
      stdout: "No faults: the board connects exactly the pins that are listed.\n",
    }
  })
}

test "a short has its path and its fix, from both sides" with scenarios {
  with_tool(() => {
    expected = """
      1. Short (missing cut): J.1 (VCC) is joined to J.3 (in no net)
         Path: from A2 (back A4)
               along the copper to A1 (back A5)
         Fix: cut the strip between A1 (back A5) and A2 (back A4)

      2. Short (stray link): J.1 (VCC) is joined to J.2 (GND)
         Path: from A2 (back A4)
               along the copper to A5 (back A1)
               through the link to B5 (back B1)
               along the copper to B1 (back B5)
         Fix: remove the link from A5 (back A1) to B5 (back B1)

      2 faults. Each fix assumes the ones above it.
      """
    input = file_of("..... .....", "part J A2 B1 A1; link A5 B5; net VCC J.1; net GND J.2")
    expect run_command("-", input: input) == CommandResult { exit_code: 1, stdout: expected + "\n" }
  })
}

test "each of the faulty blinker's four mistakes is one finding" with scenarios {
  with_tool(() => {
    expected = """
      1. Reversed part: D1 is the wrong way round, with D1.a at H7 (back H7)
         Fix: turn D1 round in the same holes, so that D1.a is at G7 (back G7)

      2. Short (missing cut): U1.3 (OUT) is joined to U1.6 (TIMING)
         Path: from E5 (back E9)
               along the copper to E8 (back E6)
         Fix: drill out E6 (back E8)

      3. Crowded hole: D11 (back D3) holds R1.2 and R2.1
         Fix: move R2.1 from D11 (back D3) to D12 (back D2)

      4. Break (missing link): U1.8 (VCC) doesn't reach U1.4
         No path from C8 (back C6) to F5 (back F9)
         Fix: add a link from A4 (back A10) to F4 (back F10)

      4 faults. Each fix assumes the ones above it.
      """
    write_file("faulty", faulty_blinker)
    expect run_command("faulty") == CommandResult { exit_code: 1, stdout: expected + "\n" }
  })
}

test "a fault that has no small fix still gets advice" with scenarios {
  with_tool(() => {
    expected = """
      1. Short: J.1 (P) is joined to J.2 (in no net)
         Path: from A1 (back A4)
               along the copper to A2 (back A3)
         Fix: no safe cut was found, so move the whole of J until J.1 and J.2 are on separate strips

      2. No copper: A4 (back A1) is drilled out, but holds J.4
         Fix: leave out the cut at A4 (back A1)
              and cut the strip between A3 (back A2) and A4 (back A1)

      2 faults. Each fix assumes the ones above it.
      """
    input = file_of("...x", "part J A1 A2 A3 A4 rigid; net P J.1 J.3; net N J.4")
    expect run_command("-", input: input) == CommandResult { exit_code: 1, stdout: expected + "\n" }
  })
}

test "advice moves a leg that bends, but all of a rigid part" with scenarios {
  with_tool(() => {
    (rigid, advice) = each(
      ("", "move J.1 or U.1 to a strip of its own"),
      ("rigid", "move J.1 or the whole of U until J.1 and U.1 are on separate strips"),
    )
    input = file_of("...", "part J A1 A3; part U A2 {rigid}; net P J.1 J.2")
    expect run_command("-", input: input).stdout
      .contains("Fix: no safe cut was found, so {advice}\n")
  })
}

fn expect_faults(layout: Str, findings: Str) {
  with_tool(() => {
    write_file("board.txt", layout + "\n")
    expect run_command("board.txt") == CommandResult { exit_code: 1, stdout: findings + "\n" }
  })
}

test "advice for a short through a link names that link" with scenarios {
  expect_faults(
    """
      board
      A  . . . . . . .
      B  . . . . . . .
      C  . . . . . . .
      end
      part J1 B1 C1 rigid
      part J2 A5 B5 rigid
      link B2 A4
      link A7 C3
      net X J1.1 J1.2
      net Y J2.1 J2.2
      """,
    """
      1. Short: J1.1 (X) is joined to J2.1 (Y)
         Path: from B1 (back B7)
               along the copper to B2 (back B6)
               through the link to A4 (back A4)
               along the copper to A5 (back A3)
         Fix: no safe cut was found, so take out the link from B2 (back B6) to A4 (back A4), and check again

      1 fault.
      """,
  )
}

test "a trimmer with its wiper crossed with one end has shorts and breaks" with scenarios {
  expect_faults(
    """
      board
      A  . . . . . . x . . .
      B  . . . . . . . . . .
      C  . . . . . . . . . .
      end
      part J1 A1 rigid
      part J2 A10 rigid
      part J3 C1 rigid
      part RV1 1=A6 2=C7 3=A8 rigid
      net OUT J1.1 RV1.2
      net GND J2.1 RV1.3
      net IN J3.1 RV1.1
      """,
    """
      1. Short (missing cut): J1.1 (OUT) is joined to RV1.1 (IN)
         Path: from A1 (back A10)
               along the copper to A6 (back A5)
         Fix: drill out A3 (back A8)

      2. Short (missing cut): J3.1 (IN) is joined to RV1.2 (OUT)
         Path: from C1 (back C10)
               along the copper to C7 (back C4)
         Fix: drill out C4 (back C7)

      3. Break (missing link): J1.1 (OUT) doesn't reach RV1.2
         No path from A1 (back A10) to C7 (back C4)
         Fix: add a link from A2 (back A9) to C5 (back C6)

      4. Break (missing link): J3.1 (IN) doesn't reach RV1.1
         No path from C1 (back C10) to A6 (back A5)
         Fix: add a link from C3 (back C8) to A4 (back A7), in insulated wire on the back, since another link is in the way

      4 faults. Each fix assumes the ones above it.
      """,
  )
}

test "a trimmer with its ends crossed isn't turned, since its wiper would miss its hole"
    with scenarios {
  expect_faults(
    """
      board
      A  . . . . . . . . . .
      B  . . . . . . . . . .
      C  . . . . . . . . . .
      end
      part J1 A1 rigid
      part J2 B1 rigid
      part J3 C1 rigid
      part RV1 1=C7 2=B9 3=A7 rigid
      net IN J1.1 RV1.1
      net OUT J2.1 RV1.2
      net GND J3.1 RV1.3
      """,
    """
      1. Short (missing cut): J1.1 (IN) is joined to RV1.3 (GND)
         Path: from A1 (back A10)
               along the copper to A7 (back A4)
         Fix: drill out A4 (back A7)

      2. Short (missing cut): J3.1 (GND) is joined to RV1.1 (IN)
         Path: from C1 (back C10)
               along the copper to C7 (back C4)
         Fix: drill out C4 (back C7)

      3. Break (missing link): J1.1 (IN) doesn't reach RV1.1
         No path from A1 (back A10) to C7 (back C4)
         Fix: add a link from A3 (back A8) to C5 (back C6)

      4. Break (missing link): J3.1 (GND) doesn't reach RV1.3
         No path from C1 (back C10) to A7 (back A4)
         Fix: add a link from C3 (back C8) to A5 (back A6), in insulated wire on the back, since another link is in the way

      4 faults. Each fix assumes the ones above it.
      """,
  )
}

test "a transistor with two legs on one strip has its crossed legs moved" with scenarios {
  expect_faults(
    """
      board
         1 2 3 4 5 6 7 8 9
      A  . . . . x . . . .
      B  . . . . . . . . .
      C  . . . . . . . . .
      end
      part J1 A1 rigid
      part J2 A9 rigid
      part J3 B1 rigid
      part Q1 e=A4 b=B5 c=A6
      net BASE J1.1 Q1.b
      net OUT J2.1 Q1.c
      net GND J3.1 Q1.e
      """,
    """
      1. Short: J1.1 (BASE) is joined to Q1.e (GND)
         Path: from A1 (back A9)
               along the copper to A4 (back A6)
         Fix: move Q1.e from A4 (back A6) to B5 (back B5)
              and move Q1.b from B5 (back B5) to A4 (back A6)

      1 fault.
      """,
  )
}

test "a transistor with a strip for each leg is turned, however they're spaced" with scenarios {
  expect_faults(
    """
      board
         1 2 3 4 5
      A  . . . . .
      B  . . . . .
      C  . . . . .
      D  . . . . .
      end
      part J1 A1 B1 D1 rigid
      part Q1 c=A4 b=B5 e=D4
      net GND J1.1 Q1.e
      net BASE J1.2 Q1.b
      net OUT J1.3 Q1.c
      """,
    """
      1. Reversed part: Q1 is the wrong way round, with Q1.c at A4 (back A2)
         Fix: turn Q1 round in the same holes, so that Q1.c is at D4 (back D2)

      1 fault.
      """,
  )
}

test "a part that can't be turned doesn't take the blame from one that can" with scenarios {
  expect_faults(
    """
      board
         1 2 3 4 5 6
      A  . . . . . .
      B  . . . . . .
      C  . . . . . .
      D  . . . . . .
      end
      part Q1 e=A1 b=B1 c=D1
      part J1 1=D5 2=B5 3=A5 rigid
      net GND J1.1 Q1.e
      net BASE J1.2 Q1.b
      net OUT J1.3 Q1.c
      """,
    """
      1. Reversed part: Q1 is the wrong way round, with Q1.e at A1 (back A6)
         Fix: turn Q1 round in the same holes, so that Q1.e is at D1 (back D6)

      1 fault.
      """,
  )
}

test "a rigid row that's evenly spaced is turned" with scenarios {
  expect_faults(
    """
      board
         1 2 3 4 5 6
      A  . . . . . .
      B  . . . . . .
      C  . . . . . .
      end
      part J1 A1 B1 C1 rigid
      part U1 out=A4 gnd=B4 in=C4 rigid
      net RAW J1.1 U1.in
      net GND J1.2 U1.gnd
      net VCC J1.3 U1.out
      """,
    """
      1. Reversed part: U1 is the wrong way round, with U1.out at A4 (back A3)
         Fix: turn U1 round in the same holes, so that U1.out is at C4 (back C3)

      1 fault.
      """,
  )
}

test "a rigid square is turned" with scenarios {
  expect_faults(
    """
      board
      A  . . . . x . . . .
      B  . . . . . . . . .
      C  . . . . x . . . .
      end
      part J1 A1 rigid
      part J2 A9 rigid
      part J3 C1 rigid
      part J4 C9 rigid
      part BR1 +=A3 a=A7 b=C3 -=C7 rigid
      net GND J1.1 BR1.-
      net AC2 J2.1 BR1.b
      net AC1 J3.1 BR1.a
      net VCC J4.1 BR1.+
      """,
    """
      1. Reversed part: BR1 is the wrong way round, with BR1.+ at A3 (back A7)
         Fix: turn BR1 round in the same holes, so that BR1.+ is at C7 (back C3)

      1 fault.
      """,
  )
}

test "a wire is soldered to where a leg has been moved, and not to the hole that it left"
    with scenarios {
  expect_faults(
    file_of(".. .. .. .. .. ..", "part R D2 C1; part J F1 rigid; part C E2 B1; net P R.1 J.1 C.1"),
    """
      1. Break (misplaced leg): R.1 (P) doesn't reach J.1
         No path from D2 (back D1) to F1 (back F2)
         Fix: move R.1 from D2 (back D1) to F2 (back F1)

      2. Break: R.1 (P) doesn't reach C.1
         No path from D2 (back D1) to E2 (back E1)
         Fix: once the legs are moved and no short is left, solder a wire between F2 (back F1) and E2 (back E1) on the back

      2 faults. Each fix assumes the ones above it.
      """,
  )
}

test "a symmetric trimmer's unused end may sit in a drilled hole" with scenarios {
  with_tool(() => {
    input = """
      board
      A  . . . .
      B  . . . .
      C  . . x .
      end
      part J A1 B1 rigid
      part RV1 A3 B3 C3 symmetric 1 3 rigid
      net IN J.1 RV1.1
      net OUT J.2 RV1.2
      """
    expect run_command("-", input: input) == CommandResult {
      stdout: "No faults: the board connects exactly the pins that are listed.\n",
    }
  })
}

test "a symmetric trimmer's unused end is read as the one in the drilled hole" with scenarios {
  expect_faults(
    """
      board
      A  . . x .
      B  . . . .
      C  . . . .
      end
      part J A1 B1 rigid
      part RV1 A3 B3 C3 symmetric 1 3 rigid
      net IN J.1 RV1.1
      net OUT J.2 RV1.2
      """,
    """
      1. Break (missing link): J.1 (IN) doesn't reach RV1.1
         No path from A1 (back A4) to C3 (back C2)
         Fix: add a link from A2 (back A3) to C2 (back C3)

      1 fault.
      """,
  )
}

test "a pot's crossed wires trade holes, though they're six apart" with scenarios {
  expect_faults(
    """
      board
      A  . . . . . .
      B  . . . . . .
      C  . . . . . .
      D  . . . . . .
      E  . . . . . .
      F  . . . . . .
      G  . . . . . .
      H  . . . . . .
      end
      part J A5 B5 H5 rigid
      part POT 1=A1 2=H1 3=B1
      net IN J.1 POT.1
      net OUT J.2 POT.2
      net GND J.3 POT.3
      """,
    """
      1. Short: J.2 (OUT) is joined to POT.3 (GND)
         Path: from B5 (back B2)
               along the copper to B1 (back B6)
         Fix: move POT.3 from B1 (back B6) to H1 (back H6)
              and move POT.2 from H1 (back H6) to B1 (back B6)

      1 fault.
      """,
  )
}

test "a link that has to cross a chip says that the chip is in the way" with scenarios {
  expect_faults(
    """
      board
      A  . . . . . . . . . .
      B  . . . . x . . . . .
      C  . . . . x . . . . .
      D  . . . . x . . . . .
      E  . . . . x . . . . .
      F  . . . . . . . . . .
      end
      dip U1 1=B4 8=B7
      net TIMING U1.2 U1.6
      """,
    """
      1. Break (missing link): U1.2 (TIMING) doesn't reach U1.6
         No path from C4 (back C7) to D7 (back D4)
         Fix: add a link from C3 (back C8) to D8 (back D3), in insulated wire on the back, since U1 is in the way

      1 fault.
      """,
  )
}

test "a link's end moves to the nearest hole, even if a part is then in its way" with scenarios {
  expect_faults(
    """
      board
      A  . . . .
      B  . . . .
      C  . . . .
      end
      part J1 A1
      part J2 C4
      part TP1 B2 rigid
      link A1 C1
      net IN J1.1 J2.1
      """,
    """
      1. Crowded hole: A1 (back A4) holds J1.1 and the link to C1 (back C4)
         Fix: add a link from C1 (back C4) to A2 (back A3), in insulated wire on the back, since TP1 is in the way
              and remove the link from A1 (back A4) to C1 (back C4)

      1 fault.
      """,
  )
}

test "a slanting link that's clear beats a straight one across a chip" with scenarios {
  expect_faults(
    """
      board
      A  . . . . x . . . . .
      B  . . . . x . . . . .
      C  . . . . x . . . . .
      D  . . . . x . . . . .
      E  . . . . x . . . . .
      F  . . . . . . . . . .
      G  . . x . . . . . . .
      end
      dip U1 1=B4 8=B7
      part J1 A1 rigid
      part J2 G10 rigid
      net IN J1.1 J2.1
      """,
    """
      1. Break (missing link): J1.1 (IN) doesn't reach J2.1
         No path from A1 (back A10) to G10 (back G1)
         Fix: add a link from A2 (back A9) to G4 (back G7)

      1 fault.
      """,
  )
}

test "a link straight across beats a shorter slanting one" with scenarios {
  expect_faults(
    """
      board
      A  . . . x . .
      B  . . x . . .
      C  . . . . . .
      D  . . . . . .
      E  . . . . . .
      end
      part J1 A1 rigid
      part J2 B5 rigid
      link B6 E6
      net IN J1.1 J2.1
      """,
    """
      1. Break (missing link): J1.1 (IN) doesn't reach J2.1
         No path from A1 (back A6) to B5 (back B2)
         Fix: add a link from A3 (back A4) to E3 (back E4)

      1 fault.
      """,
  )
}

test "the blinker's power link doesn't lie on top of its ground link" with scenarios {
  expect_faults(
    """
      # A 555 blinker: parts only, so far.
      board
      A  . . . . . . . . . . . . .
      B  . . . . . . . . . . . . .
      C  . . . . . . . . . . . . .
      D  . . . . . . . . . . . . .
      E  . . . . . . . . . . . . .
      F  . . . . . . . . . . . . .
      G  . . . . . . . . . . . . .
      H  . . . . . . . . . . . . .
      end
      dip  U1 1=C5 8=C8
      part J1 +=A1 -=H1
      part R1 A11 D11 symmetric
      part R2 D12 E12 symmetric
      part R3 G2 E2 symmetric
      part C1 +=E13 -=H13
      part D1 a=G7 k=H7
      net VCC    J1.+ U1.8 U1.4 R1.1
      net GND    J1.- U1.1 C1.- D1.k
      net DISCH  U1.7 R1.2 R2.1
      net TIMING U1.2 U1.6 R2.2 C1.+
      net OUT    U1.3 R3.1
      net LED    R3.2 D1.a
      """,
    """
      1. Short (missing cut): U1.1 (GND) is joined to U1.8 (VCC)
         Path: from C5 (back C9)
               along the copper to C8 (back C6)
         Fix: drill out C6 (back C8)

      2. Short (missing cut): U1.2 (TIMING) is joined to U1.7 (DISCH)
         Path: from D5 (back D9)
               along the copper to D8 (back D6)
         Fix: drill out D6 (back D8)

      3. Short (missing cut): U1.3 (OUT) is joined to U1.6 (TIMING)
         Path: from E5 (back E9)
               along the copper to E8 (back E6)
         Fix: drill out E6 (back E8)

      4. Short (missing cut): U1.4 (VCC) is joined to U1.5 (in no net)
         Path: from F5 (back F9)
               along the copper to F8 (back F6)
         Fix: drill out F6 (back F8)

      5. Break (missing link): D1.k (GND) doesn't reach U1.1
         No path from H7 (back H7) to C5 (back C9)
         Fix: add a link from H4 (back H10) to C4 (back C10)

      6. Break (missing link): U1.6 (TIMING) doesn't reach U1.2
         No path from E8 (back E6) to D5 (back D9)
         Fix: add a link from E9 (back E5) to D4 (back D10), in insulated wire on the back, since U1 is in the way

      7. Break (missing link): J1.+ (VCC) doesn't reach U1.4
         No path from A1 (back A13) to F5 (back F9)
         Fix: add a link from A3 (back A11) to F3 (back F11)

      8. Break (missing link): R1.1 (VCC) doesn't reach U1.8
         No path from A11 (back A3) to C8 (back C6)
         Fix: add a link from A9 (back A5) to C9 (back C5)

      8 faults. Each fix assumes the ones above it.
      """,
  )
}

test "a new link keeps clear of one that a fix above it adds" with scenarios {
  expect_faults(
    """
      board
      A  . . . . . .
      B  . . . . . .
      C  . . . . . .
      D  . . . . . .
      end
      part J1 A1 B1 C1 D1 rigid
      net X J1.1 J1.4
      net Y J1.2 J1.3
      """,
    """
      1. Break (missing link): J1.1 (X) doesn't reach J1.4
         No path from A1 (back A6) to D1 (back D6)
         Fix: add a link from A2 (back A5) to D2 (back D5)

      2. Break (missing link): J1.2 (Y) doesn't reach J1.3
         No path from B1 (back B6) to C1 (back C6)
         Fix: add a link from B3 (back B4) to C3 (back C4)

      2 faults. Each fix assumes the ones above it.
      """,
  )
}

test "a new link keeps clear of a leg, and of a link that was drawn" with scenarios {
  expect_faults(
    """
      board
      A  . . . . . .
      B  . . . . . .
      C  . . . . . .
      D  . . . . . .
      E  . . . . . .
      end
      part J1 A1 C1 rigid
      part R1 B2 D2
      link B3 E3
      net VCC J1.1 J1.2
      """,
    """
      1. Break (missing link): J1.1 (VCC) doesn't reach J1.2
         No path from A1 (back A6) to C1 (back C6)
         Fix: add a link from A4 (back A3) to C4 (back C3)

      1 fault.
      """,
  )
}

test "a link that the same fix removes isn't in the way" with scenarios {
  expect_faults(
    """
      board
      A  . . . . .
      B  . . . . .
      C  . . . . .
      end
      part J1 A1 rigid
      part J2 C3 rigid
      link A1 C1
      net VCC J1.1 J2.1
      """,
    """
      1. Crowded hole: A1 (back A5) holds J1.1 and the link to C1 (back C5)
         Fix: add a link from C1 (back C5) to A2 (back A4)
              and remove the link from A1 (back A5) to C1 (back C5)

      1 fault.
      """,
  )
}

test "links that were drawn on top of each other aren't a fault" with scenarios {
  input = """
    board
    A  . . . .
    B  . . . .
    C  . . . .
    D  . . . .
    end
    part J1 A1 B1 C1 D1 rigid
    link A3 D3
    link B3 C3
    net X J1.1 J1.4
    net Y J1.2 J1.3
    """
  with_tool(() => {
    expect run_command("-", input: input) == CommandResult {
      stdout: "No faults: the board connects exactly the pins that are listed.\n",
    }
  })
}

test "of two ways round with as many breaks, the one that a moved leg mends is taken"
    with scenarios {
  expect_faults(
    """
      board
      A  . . . . . . . . .
      B  . . . . . . . . .
      C  . . . . . . . . .
      end
      part J1 C3 B3 rigid
      part R1 C1 B1 symmetric
      part R2 A5 B5 symmetric
      part C1 A7 B7 symmetric
      net IN J1.1 R1.1
      net GND J1.2 R2.2 C1.2
      net OUT R1.2 R2.1 C1.1
      """,
    """
      1. Short (misplaced leg): J1.2 (GND) is joined to R1.2 (OUT)
         Path: from B3 (back B7)
               along the copper to B1 (back B9)
         Fix: move R1.2 from B1 (back B9) to A1 (back A9)

      1 fault.
      """,
  )
}

test "eleven symmetric resistors are read the way round that has the fewest breaks" with scenarios {
  expect_faults(
    """
      board
      A  . . . . . . . . . . . . .
      B  . . . . . . . . . . . . .
      C  . . . . . . . . . . . . .
      D  . . . . . . . . . . . . .
      E  . . . .|. . . . . . . . .
      F  . . . . . . . . . . . . .
      G  . . . . . . . . . . . . .
      end
      part R1 D2 E2 symmetric
      part R2 A3 E3 symmetric
      part R3 B4 E4 symmetric
      part R4 A5 E5 symmetric
      part R5 B6 G6 symmetric
      part R6 E7 G7 symmetric
      part R7 B8 C8 symmetric
      part R8 A9 E9 symmetric
      part R9 C10 E10 symmetric
      part R10 A11 B11 symmetric
      part R11 D12 E12 symmetric
      link D1 G1
      link G1 A1
      net ND R1.1 R11.1
      net NE R1.2 R2.2 R3.2 R4.2 R6.1 R8.2 R9.2 R11.2
      net NB R2.1 R3.1 R5.1 R7.1 R10.2
      net NA R4.1 R8.1 R10.1
      net NG R5.2 R6.2
      net NC R7.2 R9.1
      """,
    """
      1. Short (misplaced leg): R2.1 (NB) is joined to R4.1 (NA)
         Path: from A3 (back A11)
               along the copper to A5 (back A9)
         Fix: move R2.1 from A3 (back A11) to B3 (back B11)

      2. Short (stray link): R1.1 (ND) is joined to R5.2 (NG)
         Path: from D2 (back D12)
               along the copper to D1 (back D13)
               through the link to G1 (back G13)
               along the copper to G6 (back G8)
         Fix: remove the link from D1 (back D13) to G1 (back G13)

      3. Short (stray link): R4.1 (NA) is joined to R5.2 (NG)
         Path: from A5 (back A9)
               along the copper to A1 (back A13)
               through the link to G1 (back G13)
               along the copper to G6 (back G8)
         Fix: remove the link from G1 (back G13) to A1 (back A13)

      4. Crowded hole: G1 (back G13) holds the link to D1 (back D13) and the link to A1 (back A13)
         Fix: nothing more, since a fix above clears this too

      5. Break (stray cut): R4.2 (NE) doesn't reach R3.2
         No path from E5 (back E9) to E4 (back E10)
         Fix: leave out the cut between E4 (back E10) and E5 (back E9)

      5 faults. Each fix assumes the ones above it.
      """,
  )
}

// Expects `--fix-to -` to print this layout, with the usual report and one more line beside it.
fn expect_fixed(layout: Str, fixed: Str, counts: Str) {
  with_tool(() => {
    write_file("board.txt", layout)
    usual = run_command("board.txt").stdout
    expect run_command("--fix-to - board.txt")
      == CommandResult { stdout: fixed, stderr: "{usual}Wrote -: {counts}.\n" }
    expect read_file("board.txt") == layout and read_file("-") is none
  })
}

test "--fix-to mends the faulty blinker" with scenarios {
  fixed = """
    # The blinker, with four mistakes in it.
    board
                         1 1 1 1
       1 2 3 4 5 6 7 8 9 0 1 2 3
    A  . . . . . . . . . . . . .
    B  . . . . . . . . . . . . .
    C  . . . . . x . . . . . . .
    D  . . . . . x . . . . . . .
    E  . . . . . x . . . . . . .
    F  . . . . . x . . . . . . .
    G  . . . . . . . . . . . . .
    H  . . . . . . . . . . . . .
    end

    dip  U1 1=C5 8=C8
    part J1 +=A1 -=H1
    part R1 A11 D11 symmetric
    part R2 D12 E11 symmetric
    part R3 G2 E2 symmetric
    part C1 +=E13 -=H13
    part D1 a=G7 k=H7

    link A9 C9    # power to pin 8
    link C1 H2    # ground to pin 1
    link B3 D3    # trigger to threshold, by way of strip B
    link B10 E10
    link A4 F4  # added

    net VCC    J1.+ U1.8 U1.4 R1.1
    net GND    J1.- U1.1 C1.- D1.k
    net DISCH  U1.7 R1.2 R2.1
    net TIMING U1.2 U1.6 R2.2 C1.+
    net OUT    U1.3 R3.1
    net LED    R3.2 D1.a
    """
  expect_fixed(faulty_blinker.utf8_lossy(), fixed + "\n", "4 fixes made, 0 faults left")
}

test "--fix-to turns a chip, and adds its cuts and links" with scenarios {
  layout = """
    # Parts only, so far.
    board
    A  . . . . . . . .
    B  . . . . . . . .
    C  . . . . . . . .
    D  . . . . . . . .
    E  . . . . . . . .
    F  . . . . . . . .
    end
    dip  U1 1=E6 8=E3   # the timer
    part J1 +=A1 -=F1
    part R1 A8 C8 symmetric
    part R2 F2 D2 symmetric
    part C1 +=D7 -=F7
    part C2 E1 B1 symmetric
    net VCC J1.+ U1.8 R1.1
    net GND J1.- U1.1 C1.- R2.1 C2.1
    net DISCH U1.7 R1.2
    net TIMING U1.2 U1.6 C1.+
    net OUT U1.3 R2.2
    net RESET U1.4 C2.2
    """
  fixed = """
    # Parts only, so far.
    board
    A  . . . . . . . .
    B  . . . x . . . .
    C  . . . x . . . .
    D  . . . x . . . .
    E  . . . x . . . .
    F  . . . . . . . .
    end
    dip  U1 1=B3 8=B6   # the timer
    part J1 +=A1 -=F1
    part R1 A8 C8 symmetric
    part R2 F2 D2 symmetric
    part C1 +=D7 -=F7
    part C2 E1 B1 symmetric
    net VCC J1.+ U1.8 R1.1
    net GND J1.- U1.1 C1.- R2.1 C2.1
    net DISCH U1.7 R1.2
    net TIMING U1.2 U1.6 C1.+
    net OUT U1.3 R2.2
    net RESET U1.4 C2.2
    link F3 B2  # added, in insulated wire on the back, since U1 is in the way
    link D8 C2  # added, in insulated wire on the back, since U1 is in the way
    link A7 B7  # added
    """
  expect_fixed(layout + "\n", fixed + "\n", "8 fixes made, 0 faults left")
}

test "--fix-to warns of a link that has to run over a leg" with scenarios {
  layout = """
    board
    A  . . .
    B  . . .
    C  . . .
    end
    part J1 A1 rigid
    part J2 C1 rigid
    part D1 a=B2 k=B3
    net VCC J1.1 J2.1
    net X D1.a D1.k
    """
  added = "link A2 C2  # added, in insulated wire on the back, since D1 is in the way"
  expect_fixed("{layout}\n", "{layout}\n{added}\n", "1 fix made, 0 faults left")
}

test "--fix-to keeps dashes, case and line endings" with scenarios {
  rest = "end\r\npart R1 a1 b3 symmetric\r\npart R2 a2 b4 symmetric\r\n"
    + "part J1 c1 c6 rigid\r\nnet GND J1.1 J1.2"
  expect_fixed(
    "board\r\n...o..\r\no-o-o-o-o-o   # dashes\r\no|ooooo\r\n" + rest,
    "board\r\n.|..o..\r\no-o-o|o-o-o   # dashes\r\no ooooo\r\n" + rest,
    "3 fixes made, 0 faults left",
  )
}

test "--fix-to writes a right board back" with scenarios {
  expect_fixed(blinker.utf8_lossy(), blinker.utf8_lossy(), "0 fixes made, 0 faults left")
}

test "--fix-to may replace the layout's own file, but not if the layout can't be read"
    with scenarios {
  layout = """
    board
    A  . . . . . .
    B  . . . . . .
    C  . . . . . .
    D  . . . . . .
    end
    part J1 +=A1 -=D1 rigid
    part D1 a=C3 k=D3
    part C3 c3 a3 symmetric   # C3 sits in C3
    link D5 A5  # left over
    link B6 B2
    net VCC J1.+ C3.1
    net LED C3.2 D1.a
    net GND J1.- D1.k
    """
  findings = """
    1. Short (stray link): D1.k (GND) is joined to C3.1 (VCC)
       Path: from D3 (back D4)
             along the copper to D5 (back D2)
             through the link to A5 (back A2)
             along the copper to A3 (back A4)
       Fix: remove the link from D5 (back D2) to A5 (back A2)

    2. Crowded hole: C3 (back C4) holds D1.a and C3.2
       Fix: move C3.2 from C3 (back C4) to C4 (back C3)

    2 faults. Each fix assumes the ones above it.
    Wrote board.txt: 2 fixes made, 0 faults left.
    """
  fixed = """
    board
    A  . . . . . .
    B  . . . . . .
    C  . . . . . .
    D  . . . . . .
    end
    part J1 +=A1 -=D1 rigid
    part D1 a=C3 k=D3
    part C3 C4 a3 symmetric   # C3 sits in C3
    # removed: link D5 A5  # left over
    link B6 B2
    net VCC J1.+ C3.1
    net LED C3.2 D1.a
    net GND J1.- D1.k
    """
  with_tool(() => {
    write_file("board.txt", layout + "\n")
    expect run_command("--fix-to board.txt board.txt") == CommandResult { stdout: findings + "\n" }
    expect run_command("--fix-to board.txt -", input: "board\nA  . . .\nend\npart R1 A1 A9\n")
      == CommandResult {
        exit_code: 2,
        stderr: "stripcheck: line 4: A9 is off the board, whose last hole is A3\n",
      }

    again = run_command("--fix-to - board.txt")
    expect again.exit_code == 0 and again.stdout == fixed + "\n"
    expect again.stderr.ends_with("\nWrote -: 0 fixes made, 0 faults left.\n")
  })
}

const needs_advice = """
  board
  A  . . . .
  B  . . x .
  C  . . . .
  end
  part J1 A1 B1 C1 rigid
  part J2 A1 B4 rigid
  net VCC J1.1 J2.1
  net GND J1.2 J2.2
  """

test "--fix-to doesn't act on advice, and exits with 1 if a fault is left" with scenarios {
  findings = """
    1. Crowded hole: A1 (back A4) holds J1.1 and J2.1
       Fix: no leg can move along this strip, so move one of the parts, or solder to the joint on the back

    2. Break (stray cut): J1.2 (GND) doesn't reach J2.2
       No path from B1 (back B4) to B4 (back B1)
       Fix: leave out the cut at B3 (back B2)

    2 faults. Each fix assumes the ones above it.
    Wrote new.txt: 1 fix made, 1 fault left.
    """
  with_tool(() => {
    write_file("board.txt", needs_advice + "\n")
    expect run_command("--fix-to new.txt board.txt")
      == CommandResult { exit_code: 1, stdout: findings + "\n" }
    expect read_file("new.txt") == needs_advice.replace("x .", ". .") + "\n"
    expect read_file("board.txt") == needs_advice + "\n"
  })
}

test "--fix-to doesn't take out a link that advice names" with scenarios {
  with_tool(() => {
    parts = "part J B1 C1 rigid; part K A5 B5 rigid; net X J.1 J.2; net Y K.1 K.2"
    input = file_of("....... ....... .......", "{parts}; link A4 B2; link A7 C3")
    result = run_command("--fix-to - -", input: input)
    expect result.exit_code == 1 and result.stdout == input
    expect result.stderr.contains("take out the link from B2 (back B6) to A4 (back A4)")
  })
}

test "if NEW can't be written, there's only a message" with scenarios {
  with_tool(() => {
    write_file("board.txt", needs_advice + "\n")
    expect run_command("--draw --fix-to missing/new.txt board.txt") == CommandResult {
      exit_code: 2,
      stderr: "stripcheck: \"missing/new.txt\": no such file or folder\n",
    }
  })
}

test "--draw and --connections go with the report, and show the board as written" with scenarios {
  with_tool(() => {
    write_file("faulty", faulty_blinker)
    usual = run_command("-c -d faulty").stdout
    expect run_command("-c -d --fix-to - faulty").stderr
      == usual + "Wrote -: 4 fixes made, 0 faults left.\n"
    expect run_command("-c -d --fix-to faulty faulty").stdout
      == usual + "Wrote faulty: 4 fixes made, 0 faults left.\n"
  })
}

test "NEW is replaced whole or not at all, whenever the run is cut off" with scenarios {
  with_tool(() => {
    write_file("faulty", faulty_blinker)
    scenarios.check_all_or_nothing("--fix-to faulty faulty")
  })
}

test "a run that meets a failing disk exits with 2 only if it has changed no file" with scenarios {
  with_tool(() => {
    write_file("faulty", faulty_blinker)
    fixed = run_command("--fix-to - faulty").stdout
    new = each("faulty", "new.txt")
    before = read_file(new)
    good_calls = each(0..30)
    scenarios.main_host().edit_disk(disk => disk.failing_calls = [good_calls])

    result = run_command("--fix-to {new} faulty")
    scenarios.main_host().edit_disk(disk => disk.failing_calls = [])
    expect read_file(new) == if result.exit_code == 2 { before } else { fixed }
    expect (result.stdout == "") == (result.exit_code != 0)
  })
}

test "a sync that fails exits with 2 before NEW is in place, and with 3 after" with scenarios {
  with_tool(() => {
    write_file("faulty", faulty_blinker)
    fixed = run_command("--fix-to - faulty").stdout
    message = "stripcheck: \"faulty\": the system reported an error"

    scenarios.main_host().edit_disk(disk => disk.syncs_before_failure = 0)
    expect run_command("--fix-to faulty faulty")
      == CommandResult { exit_code: 2, stderr: "{message}\n" }
    expect read_file("faulty") == faulty_blinker.utf8_lossy()

    scenarios.main_host().edit_disk(disk => disk.syncs_before_failure = 1)
    expect run_command("--fix-to faulty faulty")
      == CommandResult { exit_code: 3, stderr: "{message}, but the file may have been replaced\n" }
    expect read_file("faulty") == fixed
  })
}

// Runs a command, and does something else just before one of its file operations.
fn run_with_edit(command: Str, operation: Int, change: concurrent fn()) -> CommandResult {
  sim.pause_at_file_operation(operation, 1m, () => run_command(command), _ => change()).0
}

test "a comment that's saved while --fix-to runs in place isn't lost" with scenarios {
  with_tool(() => {
    write_file("b.txt", faulty_blinker)
    edited = faulty_blinker.utf8_lossy() + "# my note\n"
    expect run_with_edit("--fix-to b.txt b.txt", 10, () => write_file("b.txt", edited))
      == CommandResult {
        exit_code: 2,
        stderr: "stripcheck: b.txt has changed since it was read, so nothing was written\n",
      }

    expect read_file("b.txt") == edited
  })
}

type Change = written_over | replaced | removed

// What became of a change that was made during a run.
type Fate = fixed_too | refused | lost | made_afterwards

fn fate_of(change: Change, file: Str, new: Str, operation: Int) -> Fate? {
  for name in ["b.txt", "soft", "hard"] { io.remove("./{name}") }
  write_file("b.txt", faulty_blinker)
  file_details.make_symlink("b.txt", "soft")
  file_details.make_hard_link("b.txt", "hard")
  names = io.list_names(".")

  // The file keeps its size.
  edited = faulty_blinker.utf8_lossy().replace("four mistakes", "FOUR mistakes")
  (result, was_changed) = sim.pause_at_file_operation(
    operation,
    1m,
    () => run_command("--fix-to {new} {file}"),
    _ => match change {
      :written_over => write_file("b.txt", edited)
      :replaced => {
        write_file("b.txt~", edited)
        io.rename("b.txt~", "b.txt")
      }
      :removed => io.remove("b.txt")
    },
  )

  if was_changed is none { return none }
  left = if change is :removed { none } else { some(edited) }
  if result.exit_code == 2 {
    expect result.stdout == "" and read_file("b.txt") == left
    expect io.list_names(".").all(name => names.has(name))

    // A file that was removed before it was read is just missing.
    if result.stderr == "stripcheck: \"{file}\": no such file or folder\n" { return :fixed_too }
    expect result.stderr
      == "stripcheck: {new} has changed since it was read, so nothing was written\n"
    return :refused
  }

  expect result.exit_code == 0
  written = io.read_text("./{new}") catch io.Error { reason: :missing, .. } {
    return :made_afterwards
  }

  if written == edited {
    :made_afterwards
  } else if written.contains("FOUR") {
    :fixed_too
  } else {
    :lost
  }
}

test "a change to the layout's file, under any name, is only lost just before the rename"
    with scenarios {
  with_tool(() => {
    (file, new, change) = each(
      (each("b.txt", "soft"), each("b.txt", "soft"), each(Change.all)),
      ("hard", "b.txt", Change.written_over),
    )

    var fates = List<Fate>()
    while fate_of(change, file, new, fates.size + 1) is some(fate) { fates.push(fate) }

    // After its last look, the save only closes the file, checks its own and renames it.
    expect fates.count(fate => fate is :lost) <= 5
    fates.dedup()
    expect fates == [:fixed_too, :refused, :lost, :made_afterwards]
  })
}

test "a NEW that isn't the layout's file is written, whichever of the two changes" with scenarios {
  with_tool(() => {
    write_file("b.txt", faulty_blinker)
    write_file("new.txt", faulty_blinker)
    fixed = run_command("--fix-to - b.txt").stdout
    changed = each("b.txt", "new.txt")
    expect run_with_edit(
      "--fix-to new.txt b.txt",
      10,
      () => write_file(changed, "# my note\n"),
    ).exit_code == 0
    expect read_file("new.txt") == fixed
  })
}

test "two runs that write the same NEW leave all of one's layout" with scenarios {
  with_tool(() => {
    write_file("faulty", faulty_blinker)
    scenarios.check_concurrent("--fix-to new.txt faulty", "--fix-to new.txt blinker")
  })
}

test "--skip leaves out one of the fuzz pedal's six fixes" with scenarios {
  layout = """
    # Fuzz pedal
    board
    A ..............
    B ..............
    C ..............
    D ..............
    E ..............
    F ..............
    G ..............
    H ..............
    end
    part J1 in=F1 out=B14 v=A1 g=H1
    part C1 +=F2 -=D2
    part Q1 c=C4 b=D4 e=E4
    part R1 A5 C5 symmetric
    part Q2 c=B8 b=C8 e=D8
    part R2 D6 F6 symmetric
    part R3 A10 E10 symmetric
    part R4 B11 E11 symmetric
    part C2 E12 B13 symmetric
    part RV1 F9 G9 H9 rigid
    part C3 +=G11 -=H11
    net IN J1.in C1.+
    net B1 C1.- Q1.b R2.1
    net B2 Q1.c R1.2 Q2.b
    net VCC J1.v R1.1 R3.1
    net GND J1.g Q1.e RV1.3 C3.-
    net E2 Q2.e R2.2 RV1.1
    net LOAD Q2.c R4.1
    net MID R3.2 R4.2 C2.1
    net OUT C2.2 J1.out
    net WIPER RV1.2 C3.+
    """
  findings = """
    1. Short (missing cut): Q2.e (E2) is joined to R2.1 (B1)
       Path: from D8 (back D7)
             along the copper to D6 (back D9)
       Fix: drill out D7 (back D8)

    2. Short (missing cut): R4.1 (LOAD) is joined to C2.2 (OUT)
       Path: from B11 (back B4)
             along the copper to B13 (back B2)
       Fix: drill out B12 (back B3)

    3. Short (missing cut): C1.+ (IN) is joined to R2.2 (E2)
       Path: from F2 (back F13)
             along the copper to F6 (back F9)
       Fix: drill out F4 (back F11)

    4. Short (missing cut): Q1.e (GND) is joined to R3.2 (MID)
       Path: from E4 (back E11)
             along the copper to E10 (back E5)
       Fix: drill out E7 (back E8)

    5. Break (missing link): J1.g (GND) doesn't reach Q1.e
       No path from H1 (back H14) to E4 (back E11)
       Fix: add a link from H3 (back H12) to E3 (back E12)

    6. Break (misplaced leg): RV1.1 (E2) doesn't reach Q2.e
       No path from F9 (back F6) to D8 (back D7)
       Fix: move Q2.e from D8 (back D7) to F8 (back F7)

    6 faults. Each fix assumes the ones above it.
    Not made: 6.
    Wrote new.txt: 5 fixes made, 1 fault left.
    """
  left = """
    1. Break (misplaced leg): RV1.1 (E2) doesn't reach Q2.e
       No path from F9 (back F6) to D8 (back D7)
       Fix: move Q2.e from D8 (back D7) to F8 (back F7)

    1 fault.
    """
  with_tool(() => {
    write_file("board.txt", layout + "\n")
    expect run_command("--fix-to new.txt --skip 6 board.txt")
      == CommandResult { exit_code: 1, stdout: findings + "\n" }
    expect run_command("new.txt") == CommandResult { exit_code: 1, stdout: left + "\n" }
  })
}

// Expects `--fix-to -` to print this layout, with the usual report and these last lines beside it.
fn expect_skipped(layout: Str, list: Str, fixed: Str, last_lines: Str) {
  with_tool(() => {
    write_file("board.txt", layout)
    usual = run_command("board.txt").stdout
    expect run_command("--fix-to - --skip {list} board.txt")
      == CommandResult { exit_code: 1, stdout: fixed, stderr: "{usual}{last_lines}\n" }
  })
}

test "--skip takes a turn, and numbers in any order with repeats" with scenarios {
  layout = faulty_blinker.utf8_lossy()
  fixed = layout
    .replace("E  . . . . . .", "E  . . . . . x")
    .replace("link B10 E10\n", "link B10 E10\nlink A4 F4  # added\n")
  expect_skipped(layout, "3,1,3", fixed, "Not made: 1, 3.\nWrote -: 2 fixes made, 2 faults left.")
}

test "if --skip is given twice, both lists count" with scenarios {
  with_tool(() => {
    write_file("board.txt", faulty_blinker)
    usual = run_command("board.txt").stdout
    expect run_command("--skip 4 --skip 2 --fix-to new.txt board.txt") == CommandResult {
      exit_code: 1,
      stdout: usual + "Not made: 2, 4.\nWrote new.txt: 2 fixes made, 2 faults left.\n",
    }

    expect read_file("new.txt")
      == faulty_blinker.utf8_lossy().replace("R2 D11", "R2 D12").replace("a=H7 k=G7", "a=G7 k=H7")
  })
}

test "a fix of several steps is left out whole" with scenarios {
  layout = """
    board
    A  . . . . . .
    B  . . . . . .
    C  . . . . . .
    D  . . . . . .
    E  . . . . . .
    F  . . . . . .
    G  . . . . . .
    H  . . . . . .
    end
    part J A5 B5 H5 rigid
    part POT 1=A1 2=H1 3=B1
    part D1 a=E2 k=E6
    net IN J.1 POT.1
    net OUT J.2 POT.2
    net GND J.3 POT.3
    """
  fixed = layout.replace("E  . . . .", "E  . . . x")
  expect_skipped(
    layout + "\n",
    "1",
    fixed + "\n",
    "Not made: 1.\nWrote -: 1 fix made, 1 fault left.",
  )
}

test "a fix that needs a skipped one is listed too, and isn't counted as made" with scenarios {
  layout = file_of("..... .....", "part J A1 rigid; part K A5 B5 rigid; net N K.1 K.2")
  expect_skipped(layout, "1", layout, "Not made: 1, 2.\nWrote -: 0 fixes made, 2 faults left.")
}

test "skipping advice changes nothing" with scenarios {
  with_tool(() => {
    write_file("board.txt", needs_advice + "\n")
    usual = run_command("board.txt").stdout
    expect run_command("--fix-to new.txt --skip 1 board.txt") == CommandResult {
      exit_code: 1,
      stdout: usual + "Wrote new.txt: 1 fix made, 1 fault left.\n",
    }

    expect read_file("new.txt") == needs_advice.replace("x .", ". .") + "\n"
  })
}

test "a list that can't be used gives only a message, and changes no file" with scenarios {
  with_tool(() => {
    (list, message) = each(
      ("1,3", "the report has no finding 3"),
      ("1,x", "'1,x' isn't a list of findings' numbers, such as 2,6"),
      ("''", "the list is empty"),
    )
    write_file("board.txt", needs_advice + "\n")
    expect run_command("--draw --fix-to {each("board.txt", "-")} --skip {list} board.txt")
      == CommandResult { exit_code: 2, stderr: "stripcheck: --skip: {message}\n" }
    expect read_file("board.txt") == needs_advice + "\n"
  })
}

test "--skip is refused without --fix-to" with scenarios {
  with_tool(() => {
    write_file("board.txt", needs_advice + "\n")
    result = run_command("--skip 2 board.txt")
    expect result.exit_code == 2 and result.stdout == ""
    expect result.stderr.contains("--skip only goes with --fix-to")
  })
}
