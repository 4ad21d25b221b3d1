// Where a new link goes, and the warning when something is in its way.
import server/scenarios { CommandResult, run_command }
import ./tool { expect_faults, with_tool }

test "a link that has to cross a chip says that the chip is in the way" with scenarios {
  expect_faults(
    """
      board
      A  . . . . . . . . . .
      B  . . . . x . . . . .
      C  . . . . x . . . . .
      D  . . . . x . . . . .
      E  . . . . x . . . . .
      F  . . . . . . . . . .
      end
      dip U1 1=B4 8=B7
      net TIMING U1.2 U1.6
      """,
    """
      1. Break (missing link): U1.2 (TIMING) doesn't reach U1.6
         No path from C4 (back C7) to D7 (back D4)
         Fix: add a link from C3 (back C8) to D8 (back D3), in insulated wire on the back, since U1 is in the way

      1 fault.
      """,
  )
}

test "a link's end moves to the nearest hole, even if a part is then in its way" with scenarios {
  expect_faults(
    """
      board
      A  . . . .
      B  . . . .
      C  . . . .
      end
      part J1 A1
      part J2 C4
      part TP1 B2 rigid
      link A1 C1
      net IN J1.1 J2.1
      """,
    """
      1. Crowded hole: A1 (back A4) holds J1.1 and the link to C1 (back C4)
         Fix: add a link from C1 (back C4) to A2 (back A3), in insulated wire on the back, since TP1 is in the way
              and remove the link from A1 (back A4) to C1 (back C4)

      1 fault.
      """,
  )
}

test "a slanting link that's clear beats a straight one across a chip" with scenarios {
  expect_faults(
    """
      board
      A  . . . . x . . . . .
      B  . . . . x . . . . .
      C  . . . . x . . . . .
      D  . . . . x . . . . .
      E  . . . . x . . . . .
      F  . . . . . . . . . .
      G  . . x . . . . . . .
      end
      dip U1 1=B4 8=B7
      part J1 A1 rigid
      part J2 G10 rigid
      net IN J1.1 J2.1
      """,
    """
      1. Break (missing link): J1.1 (IN) doesn't reach J2.1
         No path from A1 (back A10) to G10 (back G1)
         Fix: add a link from A2 (back A9) to G4 (back G7)

      1 fault.
      """,
  )
}

test "a link straight across beats a shorter slanting one" with scenarios {
  expect_faults(
    """
      board
      A  . . . x . .
      B  . . x . . .
      C  . . . . . .
      D  . . . . . .
      E  . . . . . .
      end
      part J1 A1 rigid
      part J2 B5 rigid
      link B6 E6
      net IN J1.1 J2.1
      """,
    """
      1. Break (missing link): J1.1 (IN) doesn't reach J2.1
         No path from A1 (back A6) to B5 (back B2)
         Fix: add a link from A3 (back A4) to E3 (back E4)

      1 fault.
      """,
  )
}

test "the blinker's power link doesn't lie on top of its ground link" with scenarios {
  expect_faults(
    """
      # A 555 blinker: parts only, so far.
      board
      A  . . . . . . . . . . . . .
      B  . . . . . . . . . . . . .
      C  . . . . . . . . . . . . .
      D  . . . . . . . . . . . . .
      E  . . . . . . . . . . . . .
      F  . . . . . . . . . . . . .
      G  . . . . . . . . . . . . .
      H  . . . . . . . . . . . . .
      end
      dip  U1 1=C5 8=C8
      part J1 +=A1 -=H1
      part R1 A11 D11 symmetric
      part R2 D12 E12 symmetric
      part R3 G2 E2 symmetric
      part C1 +=E13 -=H13
      part D1 a=G7 k=H7
      net VCC    J1.+ U1.8 U1.4 R1.1
      net GND    J1.- U1.1 C1.- D1.k
      net DISCH  U1.7 R1.2 R2.1
      net TIMING U1.2 U1.6 R2.2 C1.+
      net OUT    U1.3 R3.1
      net LED    R3.2 D1.a
      """,
    """
      1. Short (missing cut): U1.1 (GND) is joined to U1.8 (VCC)
         Path: from C5 (back C9)
               along the copper to C8 (back C6)
         Fix: drill out C6 (back C8)

      2. Short (missing cut): U1.2 (TIMING) is joined to U1.7 (DISCH)
         Path: from D5 (back D9)
               along the copper to D8 (back D6)
         Fix: drill out D6 (back D8)

      3. Short (missing cut): U1.3 (OUT) is joined to U1.6 (TIMING)
         Path: from E5 (back E9)
               along the copper to E8 (back E6)
         Fix: drill out E6 (back E8)

      4. Short (missing cut): U1.4 (VCC) is joined to U1.5 (in no net)
         Path: from F5 (back F9)
               along the copper to F8 (back F6)
         Fix: drill out F6 (back F8)

      5. Break (missing link): D1.k (GND) doesn't reach U1.1
         No path from H7 (back H7) to C5 (back C9)
         Fix: add a link from H4 (back H10) to C4 (back C10)

      6. Break (missing link): U1.6 (TIMING) doesn't reach U1.2
         No path from E8 (back E6) to D5 (back D9)
         Fix: add a link from E9 (back E5) to D4 (back D10), in insulated wire on the back, since U1 is in the way

      7. Break (missing link): J1.+ (VCC) doesn't reach U1.4
         No path from A1 (back A13) to F5 (back F9)
         Fix: add a link from A3 (back A11) to F3 (back F11)

      8. Break (missing link): R1.1 (VCC) doesn't reach U1.8
         No path from A11 (back A3) to C8 (back C6)
         Fix: add a link from A9 (back A5) to C9 (back C5)

      8 faults. Each fix assumes the ones above it.
      """,
  )
}

test "a new link keeps clear of one that a fix above it adds" with scenarios {
  expect_faults(
    """
      board
      A  . . . . . .
      B  . . . . . .
      C  . . . . . .
      D  . . . . . .
      end
      part J1 A1 B1 C1 D1 rigid
      net X J1.1 J1.4
      net Y J1.2 J1.3
      """,
    """
      1. Break (missing link): J1.1 (X) doesn't reach J1.4
         No path from A1 (back A6) to D1 (back D6)
         Fix: add a link from A2 (back A5) to D2 (back D5)

      2. Break (missing link): J1.2 (Y) doesn't reach J1.3
         No path from B1 (back B6) to C1 (back C6)
         Fix: add a link from B3 (back B4) to C3 (back C4)

      2 faults. Each fix assumes the ones above it.
      """,
  )
}

test "a new link keeps clear of a leg, and of a link that was drawn" with scenarios {
  expect_faults(
    """
      board
      A  . . . . . .
      B  . . . . . .
      C  . . . . . .
      D  . . . . . .
      E  . . . . . .
      end
      part J1 A1 C1 rigid
      part R1 B2 D2
      link B3 E3
      net VCC J1.1 J1.2
      """,
    """
      1. Break (missing link): J1.1 (VCC) doesn't reach J1.2
         No path from A1 (back A6) to C1 (back C6)
         Fix: add a link from A4 (back A3) to C4 (back C3)

      1 fault.
      """,
  )
}

test "a link that the same fix removes isn't in the way" with scenarios {
  expect_faults(
    """
      board
      A  . . . . .
      B  . . . . .
      C  . . . . .
      end
      part J1 A1 rigid
      part J2 C3 rigid
      link A1 C1
      net VCC J1.1 J2.1
      """,
    """
      1. Crowded hole: A1 (back A5) holds J1.1 and the link to C1 (back C5)
         Fix: add a link from C1 (back C5) to A2 (back A4)
              and remove the link from A1 (back A5) to C1 (back C5)

      1 fault.
      """,
  )
}

test "links that were drawn on top of each other aren't a fault" with scenarios {
  input = """
    board
    A  . . . .
    B  . . . .
    C  . . . .
    D  . . . .
    end
    part J1 A1 B1 C1 D1 rigid
    link A3 D3
    link B3 C3
    net X J1.1 J1.4
    net Y J1.2 J1.3
    """
  with_tool(() => {
    expect run_command("-", input: input) == CommandResult {
      stdout: "No faults: the board connects exactly the pins that are listed.\n",
    }
  })
}
