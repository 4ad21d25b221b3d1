// What --fix-to writes and prints.
import server/scenarios { CommandResult, read_file, run_command, write_file }
import ../helpers { file_of }
import ./tool { blinker, expect_fixed, faulty_blinker, needs_advice, with_tool }

test "--fix-to mends the faulty blinker" with scenarios {
  fixed = """
    # The blinker, with four mistakes in it.
    board
                         1 1 1 1
       1 2 3 4 5 6 7 8 9 0 1 2 3
    A  . . . . . . . . . . . . .
    B  . . . . . . . . . . . . .
    C  . . . . . x . . . . . . .
    D  . . . . . x . . . . . . .
    E  . . . . . x . . . . . . .
    F  . . . . . x . . . . . . .
    G  . . . . . . . . . . . . .
    H  . . . . . . . . . . . . .
    end

    dip  U1 1=C5 8=C8
    part J1 +=A1 -=H1
    part R1 A11 D11 symmetric
    part R2 D12 E11 symmetric
    part R3 G2 E2 symmetric
    part C1 +=E13 -=H13
    part D1 a=G7 k=H7

    link A9 C9    # power to pin 8
    link C1 H2    # ground to pin 1
    link B3 D3    # trigger to threshold, by way of strip B
    link B10 E10
    link A4 F4  # added

    net VCC    J1.+ U1.8 U1.4 R1.1
    net GND    J1.- U1.1 C1.- D1.k
    net DISCH  U1.7 R1.2 R2.1
    net TIMING U1.2 U1.6 R2.2 C1.+
    net OUT    U1.3 R3.1
    net LED    R3.2 D1.a
    """
  expect_fixed(faulty_blinker.utf8_lossy(), fixed + "\n", "Wrote -: 4 fixes made, 0 faults left.")
}

test "--fix-to turns a chip, and adds its cuts and links" with scenarios {
  layout = """
    # Parts only, so far.
    board
    A  . . . . . . . .
    B  . . . . . . . .
    C  . . . . . . . .
    D  . . . . . . . .
    E  . . . . . . . .
    F  . . . . . . . .
    end
    dip  U1 1=E6 8=E3   # the timer
    part J1 +=A1 -=F1
    part R1 A8 C8 symmetric
    part R2 F2 D2 symmetric
    part C1 +=D7 -=F7
    part C2 E1 B1 symmetric
    net VCC J1.+ U1.8 R1.1
    net GND J1.- U1.1 C1.- R2.1 C2.1
    net DISCH U1.7 R1.2
    net TIMING U1.2 U1.6 C1.+
    net OUT U1.3 R2.2
    net RESET U1.4 C2.2
    """
  fixed = """
    # Parts only, so far.
    board
    A  . . . . . . . .
    B  . . . x . . . .
    C  . . . x . . . .
    D  . . . x . . . .
    E  . . . x . . . .
    F  . . . . . . . .
    end
    dip  U1 1=B3 8=B6   # the timer
    part J1 +=A1 -=F1
    part R1 A8 C8 symmetric
    part R2 F2 D2 symmetric
    part C1 +=D7 -=F7
    part C2 E1 B1 symmetric
    net VCC J1.+ U1.8 R1.1
    net GND J1.- U1.1 C1.- R2.1 C2.1
    net DISCH U1.7 R1.2
    net TIMING U1.2 U1.6 C1.+
    net OUT U1.3 R2.2
    net RESET U1.4 C2.2
    link F3 B2  # added, in insulated wire on the back, since U1 is in the way
    link D8 C2  # added, in insulated wire on the back, since U1 is in the way
    link A7 B7  # added
    """
  expect_fixed(layout + "\n", fixed + "\n", "Wrote -: 8 fixes made, 0 faults left.")
}

test "--fix-to warns of a link that has to run over a leg" with scenarios {
  layout = """
    board
    A  . . .
    B  . . .
    C  . . .
    end
    part J1 A1 rigid
    part J2 C1 rigid
    part D1 a=B2 k=B3
    net VCC J1.1 J2.1
    net X D1.a D1.k
    """
  added = "link A2 C2  # added, in insulated wire on the back, since D1 is in the way"
  expect_fixed("{layout}\n", "{layout}\n{added}\n", "Wrote -: 1 fix made, 0 faults left.")
}

test "--fix-to keeps dashes, case and line endings" with scenarios {
  rest = "end\r\npart R1 a1 b3 symmetric\r\npart R2 a2 b4 symmetric\r\n"
    + "part J1 c1 c6 rigid\r\nnet GND J1.1 J1.2"
  expect_fixed(
    "board\r\n...o..\r\no-o-o-o-o-o   # dashes\r\no|ooooo\r\n" + rest,
    "board\r\n.|..o..\r\no-o-o|o-o-o   # dashes\r\no ooooo\r\n" + rest,
    "Wrote -: 3 fixes made, 0 faults left.",
  )
}

test "--fix-to writes a right board back" with scenarios {
  expect_fixed(blinker.utf8_lossy(), blinker.utf8_lossy(), "Wrote -: 0 fixes made, 0 faults left.")
}

test "--fix-to may replace the layout's own file, but not if the layout can't be read"
    with scenarios {
  layout = """
    board
    A  . . . . . .
    B  . . . . . .
    C  . . . . . .
    D  . . . . . .
    end
    part J1 +=A1 -=D1 rigid
    part D1 a=C3 k=D3
    part C3 c3 a3 symmetric   # C3 sits in C3
    link D5 A5  # left over
    link B6 B2
    net VCC J1.+ C3.1
    net LED C3.2 D1.a
    net GND J1.- D1.k
    """
  findings = """
    1. Short (stray link): D1.k (GND) is joined to C3.1 (VCC)
       Path: from D3 (back D4)
             along the copper to D5 (back D2)
             through the link to A5 (back A2)
             along the copper to A3 (back A4)
       Fix: remove the link from D5 (back D2) to A5 (back A2)

    2. Crowded hole: C3 (back C4) holds D1.a and C3.2
       Fix: move C3.2 from C3 (back C4) to C4 (back C3)

    2 faults. Each fix assumes the ones above it.
    Wrote board.txt: 2 fixes made, 0 faults left.
    """
  fixed = """
    board
    A  . . . . . .
    B  . . . . . .
    C  . . . . . .
    D  . . . . . .
    end
    part J1 +=A1 -=D1 rigid
    part D1 a=C3 k=D3
    part C3 C4 a3 symmetric   # C3 sits in C3
    # removed: link D5 A5  # left over
    link B6 B2
    net VCC J1.+ C3.1
    net LED C3.2 D1.a
    net GND J1.- D1.k
    """
  with_tool(() => {
    write_file("board.txt", layout + "\n")
    expect run_command("--fix-to board.txt board.txt") == CommandResult { stdout: findings + "\n" }
    expect run_command("--fix-to board.txt -", input: "board\nA  . . .\nend\npart R1 A1 A9\n")
      == CommandResult {
        exit_code: 2,
        stderr: "stripcheck: line 4: A9 is off the board, whose last hole is A3\n",
      }

    again = run_command("--fix-to - board.txt")
    expect again.exit_code == 0 and again.stdout == fixed + "\n"
    expect again.stderr.ends_with("\nWrote -: 0 fixes made, 0 faults left.\n")
  })
}

test "--fix-to doesn't act on advice, and exits with 1 if a fault is left" with scenarios {
  findings = """
    1. Crowded hole: A1 (back A4) holds J1.1 and J2.1
       Fix: no leg can move along this strip, so move one of the parts, or solder to the joint on the back

    2. Break (stray cut): J1.2 (GND) doesn't reach J2.2
       No path from B1 (back B4) to B4 (back B1)
       Fix: leave out the cut at B3 (back B2)

    2 faults. Each fix assumes the ones above it.
    Wrote new.txt: 1 fix made, 1 fault left.
    """
  with_tool(() => {
    write_file("board.txt", needs_advice + "\n")
    expect run_command("--fix-to new.txt board.txt")
      == CommandResult { exit_code: 1, stdout: findings + "\n" }
    expect read_file("new.txt") == needs_advice.replace("x .", ". .") + "\n"
    expect read_file("board.txt") == needs_advice + "\n"
  })
}

test "--fix-to doesn't take out a link that advice names" with scenarios {
  with_tool(() => {
    parts = "part J B1 C1 rigid; part K A5 B5 rigid; net X J.1 J.2; net Y K.1 K.2"
    input = file_of("....... ....... .......", "{parts}; link A4 B2; link A7 C3")
    result = run_command("--fix-to - -", input: input)
    expect result.exit_code == 1 and result.stdout == input
    expect result.stderr.contains("take out the link from B2 (back B6) to A4 (back A4)")
  })
}

test "--draw and --connections go with the report, and show the board as written" with scenarios {
  with_tool(() => {
    write_file("faulty", faulty_blinker)
    usual = run_command("-c -d faulty").stdout
    expect run_command("-c -d --fix-to - faulty").stderr
      == usual + "Wrote -: 4 fixes made, 0 faults left.\n"
    expect run_command("-c -d --fix-to faulty faulty").stdout
      == usual + "Wrote faulty: 4 fixes made, 0 faults left.\n"
  })
}
