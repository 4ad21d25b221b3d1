// What the report says of a right board, and of each kind of fault.
import server/scenarios { CommandResult, run_command, write_file }
import ../helpers { file_of }
import ./tool { expect_faults, faulty_blinker, with_tool }

test "a right board passes" with scenarios {
  with_tool(() => {
    expect run_command("blinker") == CommandResult {
      stdout: "No faults: the board connects exactly the pins that are listed.\n",
    }
  })
}

test "a short has its path and its fix, from both sides" with scenarios {
  with_tool(() => {
    expected = """
      1. Short (missing cut): J.1 (VCC) is joined to J.3 (in no net)
         Path: from A2 (back A4)
               along the copper to A1 (back A5)
         Fix: cut the strip between A1 (back A5) and A2 (back A4)

      2. Short (stray link): J.1 (VCC) is joined to J.2 (GND)
         Path: from A2 (back A4)
               along the copper to A5 (back A1)
               through the link to B5 (back B1)
               along the copper to B1 (back B5)
         Fix: remove the link from A5 (back A1) to B5 (back B1)

      2 faults. Each fix assumes the ones above it.
      """
    input = file_of("..... .....", "part J A2 B1 A1; link A5 B5; net VCC J.1; net GND J.2")
    expect run_command("-", input: input) == CommandResult { exit_code: 1, stdout: expected + "\n" }
  })
}

test "each of the faulty blinker's four mistakes is one finding" with scenarios {
  with_tool(() => {
    expected = """
      1. Reversed part: D1 is the wrong way round, with D1.a at H7 (back H7)
         Fix: turn D1 round in the same holes, so that D1.a is at G7 (back G7)

      2. Short (missing cut): U1.3 (OUT) is joined to U1.6 (TIMING)
         Path: from E5 (back E9)
               along the copper to E8 (back E6)
         Fix: drill out E6 (back E8)

      3. Crowded hole: D11 (back D3) holds R1.2 and R2.1
         Fix: move R2.1 from D11 (back D3) to D12 (back D2)

      4. Break (missing link): U1.8 (VCC) doesn't reach U1.4
         No path from C8 (back C6) to F5 (back F9)
         Fix: add a link from A4 (back A10) to F4 (back F10)

      4 faults. Each fix assumes the ones above it.
      """
    write_file("faulty", faulty_blinker)
    expect run_command("faulty") == CommandResult { exit_code: 1, stdout: expected + "\n" }
  })
}

test "a pot's crossed wires trade holes, though they're six apart" with scenarios {
  expect_faults(
    """
      board
      A  . . . . . .
      B  . . . . . .
      C  . . . . . .
      D  . . . . . .
      E  . . . . . .
      F  . . . . . .
      G  . . . . . .
      H  . . . . . .
      end
      part J A5 B5 H5 rigid
      part POT 1=A1 2=H1 3=B1
      net IN J.1 POT.1
      net OUT J.2 POT.2
      net GND J.3 POT.3
      """,
    """
      1. Short: J.2 (OUT) is joined to POT.3 (GND)
         Path: from B5 (back B2)
               along the copper to B1 (back B6)
         Fix: move POT.3 from B1 (back B6) to H1 (back H6)
              and move POT.2 from H1 (back H6) to B1 (back B6)

      1 fault.
      """,
  )
}

test "a leg in a drilled hole gets its copper back, and a knife cut beside it" with scenarios {
  expect_faults(
    """
      board
      A  . . x . . .
      end
      part J1 A1 rigid
      part D1 a=A3 k=A5
      net IN J1.1 D1.a
      """,
    """
      1. No copper: A3 (back A4) is drilled out, but holds D1.a
         Fix: leave out the cut at A3 (back A4)
              and cut the strip between A3 (back A4) and A4 (back A3)

      1 fault.
      """,
  )
}

test "two nets in one hole are a short, whose fix clears the crowded hole too" with scenarios {
  expect_faults(
    """
      board
      A  . . . . . . .
      end
      part J1 A1 rigid
      part TP1 A3
      part TP2 A3
      part J2 A7 rigid
      net IN J1.1 TP2.1
      net OUT J2.1 TP1.1
      """,
    """
      1. Short: TP1.1 (OUT) is joined to TP2.1 (IN)
         Path: both are in A3 (back A5)
         Fix: move TP2.1 from A3 (back A5) to A2 (back A6)
              and cut the strip between A2 (back A6) and A3 (back A5)

      2. Crowded hole: A3 (back A5) holds TP1.1 and TP2.1
         Fix: nothing more, since a fix above clears this too

      2 faults. Each fix assumes the ones above it.
      """,
  )
}

test "the strips after Z have two letters" with scenarios {
  expect_faults(
    file_of("..... ".repeat(28), "part J1 z1 aa1 rigid; part D1 a=AB4 k=AB5; net GND J1.1 J1.2"),
    """
      1. Short (missing cut): D1.a (in no net) is joined to D1.k (in no net)
         Path: from AB4 (back AB2)
               along the copper to AB5 (back AB1)
         Fix: cut the strip between AB4 (back AB2) and AB5 (back AB1)

      2. Break (missing link): J1.1 (GND) doesn't reach J1.2
         No path from Z1 (back Z5) to AA1 (back AA5)
         Fix: add a link from Z2 (back Z4) to AA2 (back AA4)

      2 faults. Each fix assumes the ones above it.
      """,
  )
}
