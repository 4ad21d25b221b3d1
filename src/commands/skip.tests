// Which fixes --skip leaves out, and the lists that it refuses.
import server/scenarios { CommandResult, read_file, run_command, write_file }
import ../helpers { file_of }
import ./tool { expect_fixed, faulty_blinker, needs_advice, with_tool }

test "--skip leaves out one of the fuzz pedal's six fixes" with scenarios {
  layout = """
    # Fuzz pedal
    board
    A ..............
    B ..............
    C ..............
    D ..............
    E ..............
    F ..............
    G ..............
    H ..............
    end
    part J1 in=F1 out=B14 v=A1 g=H1
    part C1 +=F2 -=D2
    part Q1 c=C4 b=D4 e=E4
    part R1 A5 C5 symmetric
    part Q2 c=B8 b=C8 e=D8
    part R2 D6 F6 symmetric
    part R3 A10 E10 symmetric
    part R4 B11 E11 symmetric
    part C2 E12 B13 symmetric
    part RV1 F9 G9 H9 rigid
    part C3 +=G11 -=H11
    net IN J1.in C1.+
    net B1 C1.- Q1.b R2.1
    net B2 Q1.c R1.2 Q2.b
    net VCC J1.v R1.1 R3.1
    net GND J1.g Q1.e RV1.3 C3.-
    net E2 Q2.e R2.2 RV1.1
    net LOAD Q2.c R4.1
    net MID R3.2 R4.2 C2.1
    net OUT C2.2 J1.out
    net WIPER RV1.2 C3.+
    """
  findings = """
    1. Short (missing cut): Q2.e (E2) is joined to R2.1 (B1)
       Path: from D8 (back D7)
             along the copper to D6 (back D9)
       Fix: drill out D7 (back D8)

    2. Short (missing cut): R4.1 (LOAD) is joined to C2.2 (OUT)
       Path: from B11 (back B4)
             along the copper to B13 (back B2)
       Fix: drill out B12 (back B3)

    3. Short (missing cut): C1.+ (IN) is joined to R2.2 (E2)
       Path: from F2 (back F13)
             along the copper to F6 (back F9)
       Fix: drill out F4 (back F11)

    4. Short (missing cut): Q1.e (GND) is joined to R3.2 (MID)
       Path: from E4 (back E11)
             along the copper to E10 (back E5)
       Fix: drill out E7 (back E8)

    5. Break (missing link): J1.g (GND) doesn't reach Q1.e
       No path from H1 (back H14) to E4 (back E11)
       Fix: add a link from H3 (back H12) to E3 (back E12)

    6. Break (misplaced leg): RV1.1 (E2) doesn't reach Q2.e
       No path from F9 (back F6) to D8 (back D7)
       Fix: move Q2.e from D8 (back D7) to F8 (back F7)

    6 faults. Each fix assumes the ones above it.
    Not made: 6.
    Wrote new.txt: 5 fixes made, 1 fault left.
    """
  left = """
    1. Break (misplaced leg): RV1.1 (E2) doesn't reach Q2.e
       No path from F9 (back F6) to D8 (back D7)
       Fix: move Q2.e from D8 (back D7) to F8 (back F7)

    1 fault.
    """
  with_tool(() => {
    write_file("board.txt", layout + "\n")
    expect run_command("--fix-to new.txt --skip 6 board.txt")
      == CommandResult { exit_code: 1, stdout: findings + "\n" }
    expect run_command("new.txt") == CommandResult { exit_code: 1, stdout: left + "\n" }
  })
}

test "--skip takes a turn, and numbers in any order with repeats" with scenarios {
  layout = faulty_blinker.utf8_lossy()
  fixed = layout
    .replace("E  . . . . . .", "E  . . . . . x")
    .replace("link B10 E10\n", "link B10 E10\nlink A4 F4  # added\n")
  expect_fixed(
    layout,
    fixed,
    "Not made: 1, 3.\nWrote -: 2 fixes made, 2 faults left.",
    options: "--skip 3,1,3",
    exit_code: 1,
  )
}

test "if --skip is given twice, both lists count" with scenarios {
  with_tool(() => {
    write_file("board.txt", faulty_blinker)
    usual = run_command("board.txt").stdout
    expect run_command("--skip 4 --skip 2 --fix-to new.txt board.txt") == CommandResult {
      exit_code: 1,
      stdout: usual + "Not made: 2, 4.\nWrote new.txt: 2 fixes made, 2 faults left.\n",
    }

    expect read_file("new.txt")
      == faulty_blinker.utf8_lossy().replace("R2 D11", "R2 D12").replace("a=H7 k=G7", "a=G7 k=H7")
  })
}

test "a fix of several steps is left out whole" with scenarios {
  layout = """
    board
    A  . . . . . .
    B  . . . . . .
    C  . . . . . .
    D  . . . . . .
    E  . . . . . .
    F  . . . . . .
    G  . . . . . .
    H  . . . . . .
    end
    part J A5 B5 H5 rigid
    part POT 1=A1 2=H1 3=B1
    part D1 a=E2 k=E6
    net IN J.1 POT.1
    net OUT J.2 POT.2
    net GND J.3 POT.3
    """
  fixed = layout.replace("E  . . . .", "E  . . . x")
  expect_fixed(
    layout + "\n",
    fixed + "\n",
    "Not made: 1.\nWrote -: 1 fix made, 1 fault left.",
    options: "--skip 1",
    exit_code: 1,
  )
}

test "a fix that needs a skipped one is listed too, and isn't counted as made" with scenarios {
  layout = file_of("..... .....", "part J A1 rigid; part K A5 B5 rigid; net N K.1 K.2")
  expect_fixed(
    layout,
    layout,
    "Not made: 1, 2.\nWrote -: 0 fixes made, 2 faults left.",
    options: "--skip 1",
    exit_code: 1,
  )
}

test "a turn is made when the fixes below it are left out" with scenarios {
  layout = """
    board
    A  . . . . . . .
    B  . . . . . . .
    C  . . . . . . .
    D  . . . . . . .
    end
    part TP1 A1 rigid
    part J1 A7 B7 rigid
    part J2 +=C1 -=D1 rigid
    part D1 a=D3 k=C3
    net OUT J1.1 J1.2
    net VCC J2.+ D1.a
    net GND J2.- D1.k
    """
  findings = """
    1. Reversed part: D1 is the wrong way round, with D1.a at D3 (back D5)
       Fix: turn D1 round in the same holes, so that D1.a is at C3 (back C5)

    2. Short (missing cut): TP1.1 (in no net) is joined to J1.1 (OUT)
       Path: from A1 (back A7)
             along the copper to A7 (back A1)
       Fix: drill out A4 (back A4)

    3. Break (missing link): J1.1 (OUT) doesn't reach J1.2
       No path from A7 (back A1) to B7 (back B1)
       Fix: add a link from A6 (back A2) to B6 (back B2)

    3 faults. Each fix assumes the ones above it.
    Not made: 2, 3.
    Wrote new.txt: 1 fix made, 2 faults left.
    """
  with_tool(() => {
    write_file("board.txt", layout + "\n")
    expect run_command("--fix-to new.txt --skip 2 board.txt")
      == CommandResult { exit_code: 1, stdout: findings + "\n" }
    expect read_file("new.txt") == layout.replace("a=D3 k=C3", "a=C3 k=D3") + "\n"
  })
}

test "skipping advice changes nothing" with scenarios {
  with_tool(() => {
    write_file("board.txt", needs_advice + "\n")
    usual = run_command("board.txt").stdout
    expect run_command("--fix-to new.txt --skip 1 board.txt") == CommandResult {
      exit_code: 1,
      stdout: usual + "Wrote new.txt: 1 fix made, 1 fault left.\n",
    }

    expect read_file("new.txt") == needs_advice.replace("x .", ". .") + "\n"
  })
}

test "a list that can't be used gives only a message, and changes no file" with scenarios {
  with_tool(() => {
    (list, message) = each(
      ("1,3", "the report has no finding 3"),
      ("1,x", "'1,x' isn't a list of findings' numbers, such as 2,6"),
      ("''", "the list is empty"),
    )
    write_file("board.txt", needs_advice + "\n")
    expect run_command("--draw --fix-to {each("board.txt", "-")} --skip {list} board.txt")
      == CommandResult { exit_code: 2, stderr: "stripcheck: --skip: {message}\n" }
    expect read_file("board.txt") == needs_advice + "\n"
  })
}

test "--skip is refused without --fix-to" with scenarios {
  with_tool(() => {
    write_file("board.txt", needs_advice + "\n")
    result = run_command("--skip 2 board.txt")
    expect result.exit_code == 2 and result.stdout == ""
    expect result.stderr.contains("--skip only goes with --fix-to")
  })
}
