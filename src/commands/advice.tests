// Faults that have no small fix.
import server/scenarios { CommandResult, run_command }
import ../helpers { file_of }
import ./tool { expect_faults, with_tool }

test "a fault that has no small fix still gets advice" with scenarios {
  with_tool(() => {
    expected = """
      1. Short: J.1 (P) is joined to J.2 (in no net)
         Path: from A1 (back A4)
               along the copper to A2 (back A3)
         Fix: no safe cut was found, so move the whole of J until J.1 and J.2 are on separate strips

      2. No copper: A4 (back A1) is drilled out, but holds J.4
         Fix: leave out the cut at A4 (back A1)
              and cut the strip between A3 (back A2) and A4 (back A1)

      2 faults. Each fix assumes the ones above it.
      """
    input = file_of("...x", "part J A1 A2 A3 A4 rigid; net P J.1 J.3; net N J.4")
    expect run_command("-", input: input) == CommandResult { exit_code: 1, stdout: expected + "\n" }
  })
}

test "advice moves a leg that bends, but all of a rigid part" with scenarios {
  with_tool(() => {
    (rigid, advice) = each(
      ("", "move J.1 or U.1 to a strip of its own"),
      ("rigid", "move J.1 or the whole of U until J.1 and U.1 are on separate strips"),
    )
    input = file_of("...", "part J A1 A3; part U A2 {rigid}; net P J.1 J.2")
    expect run_command("-", input: input).stdout
      .contains("Fix: no safe cut was found, so {advice}\n")
  })
}

test "advice for a short through a link names that link" with scenarios {
  expect_faults(
    """
      board
      A  . . . . . . .
      B  . . . . . . .
      C  . . . . . . .
      end
      part J1 B1 C1 rigid
      part J2 A5 B5 rigid
      link B2 A4
      link A7 C3
      net X J1.1 J1.2
      net Y J2.1 J2.2
      """,
    """
      1. Short: J1.1 (X) is joined to J2.1 (Y)
         Path: from B1 (back B7)
               along the copper to B2 (back B6)
               through the link to A4 (back A4)
               along the copper to A5 (back A3)
         Fix: no safe cut was found, so take out the link from B2 (back B6) to A4 (back A4), and check again

      1 fault.
      """,
  )
}

test "a wire is soldered to where a leg has been moved, and not to the hole that it left"
    with scenarios {
  expect_faults(
    file_of(".. .. .. .. .. ..", "part R D2 C1; part J F1 rigid; part C E2 B1; net P R.1 J.1 C.1"),
    """
      1. Break (misplaced leg): R.1 (P) doesn't reach J.1
         No path from D2 (back D1) to F1 (back F2)
         Fix: move R.1 from D2 (back D1) to F2 (back F1)

      2. Break: R.1 (P) doesn't reach C.1
         No path from D2 (back D1) to E2 (back E1)
         Fix: once the legs are moved and no short is left, solder a wire between F2 (back F1) and E2 (back E1) on the back

      2 faults. Each fix assumes the ones above it.
      """,
  )
}

test "a short and a break on one board may both have only advice" with scenarios {
  expect_faults(
    """
      board
      A  . . .
      B  . . .
      end
      part J1 A1 A2 A3 rigid
      part J2 B1 B2 B3 rigid
      net GND J1.1 J1.3 J2.1 J2.2 J2.3
      net SIG J1.2
      """,
    """
      1. Short: J1.1 (GND) is joined to J1.2 (SIG)
         Path: from A1 (back A3)
               along the copper to A2 (back A2)
         Fix: no safe cut was found, so move the whole of J1 until J1.1 and J1.2 are on separate strips

      2. Break: J2.1 (GND) doesn't reach J1.1
         No path from B1 (back B3) to A1 (back A3)
         Fix: once no short is left, solder a wire between those two joints on the back

      2 faults. Each fix assumes the ones above it.
      """,
  )
}
