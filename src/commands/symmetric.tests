// Which way round symmetric parts are read, and how ties are settled.
import server/scenarios { CommandResult, run_command }
import ./tool { expect_faults, with_tool }

test "a symmetric trimmer's unused end may sit in a drilled hole" with scenarios {
  with_tool(() => {
    input = """
      board
      A  . . . .
      B  . . . .
      C  . . x .
      end
      part J A1 B1 rigid
      part RV1 A3 B3 C3 symmetric 1 3 rigid
      net IN J.1 RV1.1
      net OUT J.2 RV1.2
      """
    expect run_command("-", input: input) == CommandResult {
      stdout: "No faults: the board connects exactly the pins that are listed.\n",
    }
  })
}

test "a symmetric trimmer's unused end is read as the one in the drilled hole" with scenarios {
  expect_faults(
    """
      board
      A  . . x .
      B  . . . .
      C  . . . .
      end
      part J A1 B1 rigid
      part RV1 A3 B3 C3 symmetric 1 3 rigid
      net IN J.1 RV1.1
      net OUT J.2 RV1.2
      """,
    """
      1. Break (missing link): J.1 (IN) doesn't reach RV1.1
         No path from A1 (back A4) to C3 (back C2)
         Fix: add a link from A2 (back A3) to C2 (back C3)

      1 fault.
      """,
  )
}

test "of two ways round with as many breaks, the one that a moved leg mends is taken"
    with scenarios {
  expect_faults(
    """
      board
      A  . . . . . . . . .
      B  . . . . . . . . .
      C  . . . . . . . . .
      end
      part J1 C3 B3 rigid
      part R1 C1 B1 symmetric
      part R2 A5 B5 symmetric
      part C1 A7 B7 symmetric
      net IN J1.1 R1.1
      net GND J1.2 R2.2 C1.2
      net OUT R1.2 R2.1 C1.1
      """,
    """
      1. Short (misplaced leg): J1.2 (GND) is joined to R1.2 (OUT)
         Path: from B3 (back B7)
               along the copper to B1 (back B9)
         Fix: move R1.2 from B1 (back B9) to A1 (back A9)

      1 fault.
      """,
  )
}

test "eleven symmetric resistors are read the way round that has the fewest breaks" with scenarios {
  expect_faults(
    """
      board
      A  . . . . . . . . . . . . .
      B  . . . . . . . . . . . . .
      C  . . . . . . . . . . . . .
      D  . . . . . . . . . . . . .
      E  . . . .|. . . . . . . . .
      F  . . . . . . . . . . . . .
      G  . . . . . . . . . . . . .
      end
      part R1 D2 E2 symmetric
      part R2 A3 E3 symmetric
      part R3 B4 E4 symmetric
      part R4 A5 E5 symmetric
      part R5 B6 G6 symmetric
      part R6 E7 G7 symmetric
      part R7 B8 C8 symmetric
      part R8 A9 E9 symmetric
      part R9 C10 E10 symmetric
      part R10 A11 B11 symmetric
      part R11 D12 E12 symmetric
      link D1 G1
      link G1 A1
      net ND R1.1 R11.1
      net NE R1.2 R2.2 R3.2 R4.2 R6.1 R8.2 R9.2 R11.2
      net NB R2.1 R3.1 R5.1 R7.1 R10.2
      net NA R4.1 R8.1 R10.1
      net NG R5.2 R6.2
      net NC R7.2 R9.1
      """,
    """
      1. Short (misplaced leg): R2.1 (NB) is joined to R4.1 (NA)
         Path: from A3 (back A11)
               along the copper to A5 (back A9)
         Fix: move R2.1 from A3 (back A11) to B3 (back B11)

      2. Short (stray link): R1.1 (ND) is joined to R5.2 (NG)
         Path: from D2 (back D12)
               along the copper to D1 (back D13)
               through the link to G1 (back G13)
               along the copper to G6 (back G8)
         Fix: remove the link from D1 (back D13) to G1 (back G13)

      3. Short (stray link): R4.1 (NA) is joined to R5.2 (NG)
         Path: from A5 (back A9)
               along the copper to A1 (back A13)
               through the link to G1 (back G13)
               along the copper to G6 (back G8)
         Fix: remove the link from G1 (back G13) to A1 (back A13)

      4. Crowded hole: G1 (back G13) holds the link to D1 (back D13) and the link to A1 (back A13)
         Fix: nothing more, since a fix above clears this too

      5. Break (stray cut): R4.2 (NE) doesn't reach R3.2
         No path from E5 (back E9) to E4 (back E10)
         Fix: leave out the cut between E4 (back E10) and E5 (back E9)

      5 faults. Each fix assumes the ones above it.
      """,
  )
}
