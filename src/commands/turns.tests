// Which parts are called reversed, and what's said of those that can't be turned.
import server/scenarios
import ./tool { expect_faults }

test "a trimmer with its wiper crossed with one end has shorts and breaks" with scenarios {
  expect_faults(
    """
      board
      A  . . . . . . x . . .
      B  . . . . . . . . . .
      C  . . . . . . . . . .
      end
      part J1 A1 rigid
      part J2 A10 rigid
      part J3 C1 rigid
      part RV1 1=A6 2=C7 3=A8 rigid
      net OUT J1.1 RV1.2
      net GND J2.1 RV1.3
      net IN J3.1 RV1.1
      """,
    """
      1. Short (missing cut): J1.1 (OUT) is joined to RV1.1 (IN)
         Path: from A1 (back A10)
               along the copper to A6 (back A5)
         Fix: drill out A3 (back A8)

      2. Short (missing cut): J3.1 (IN) is joined to RV1.2 (OUT)
         Path: from C1 (back C10)
               along the copper to C7 (back C4)
         Fix: drill out C4 (back C7)

      3. Break (missing link): J1.1 (OUT) doesn't reach RV1.2
         No path from A1 (back A10) to C7 (back C4)
         Fix: add a link from A2 (back A9) to C5 (back C6)

      4. Break (missing link): J3.1 (IN) doesn't reach RV1.1
         No path from C1 (back C10) to A6 (back A5)
         Fix: add a link from C3 (back C8) to A4 (back A7), in insulated wire on the back, since another link is in the way

      4 faults. Each fix assumes the ones above it.
      """,
  )
}

test "a trimmer with its ends crossed isn't turned, since its wiper would miss its hole"
    with scenarios {
  expect_faults(
    """
      board
      A  . . . . . . . . . .
      B  . . . . . . . . . .
      C  . . . . . . . . . .
      end
      part J1 A1 rigid
      part J2 B1 rigid
      part J3 C1 rigid
      part RV1 1=C7 2=B9 3=A7 rigid
      net IN J1.1 RV1.1
      net OUT J2.1 RV1.2
      net GND J3.1 RV1.3
      """,
    """
      1. Short (missing cut): J1.1 (IN) is joined to RV1.3 (GND)
         Path: from A1 (back A10)
               along the copper to A7 (back A4)
         Fix: drill out A4 (back A7)

      2. Short (missing cut): J3.1 (GND) is joined to RV1.1 (IN)
         Path: from C1 (back C10)
               along the copper to C7 (back C4)
         Fix: drill out C4 (back C7)

      3. Break (missing link): J1.1 (IN) doesn't reach RV1.1
         No path from A1 (back A10) to C7 (back C4)
         Fix: add a link from A3 (back A8) to C5 (back C6)

      4. Break (missing link): J3.1 (GND) doesn't reach RV1.3
         No path from C1 (back C10) to A7 (back A4)
         Fix: add a link from C3 (back C8) to A5 (back A6), in insulated wire on the back, since another link is in the way

      4 faults. Each fix assumes the ones above it.
      """,
  )
}

test "a transistor with two legs on one strip has its crossed legs moved" with scenarios {
  expect_faults(
    """
      board
         1 2 3 4 5 6 7 8 9
      A  . . . . x . . . .
      B  . . . . . . . . .
      C  . . . . . . . . .
      end
      part J1 A1 rigid
      part J2 A9 rigid
      part J3 B1 rigid
      part Q1 e=A4 b=B5 c=A6
      net BASE J1.1 Q1.b
      net OUT J2.1 Q1.c
      net GND J3.1 Q1.e
      """,
    """
      1. Short: J1.1 (BASE) is joined to Q1.e (GND)
         Path: from A1 (back A9)
               along the copper to A4 (back A6)
         Fix: move Q1.e from A4 (back A6) to B5 (back B5)
              and move Q1.b from B5 (back B5) to A4 (back A6)

      1 fault.
      """,
  )
}

test "a transistor with a strip for each leg is turned, however they're spaced" with scenarios {
  expect_faults(
    """
      board
         1 2 3 4 5
      A  . . . . .
      B  . . . . .
      C  . . . . .
      D  . . . . .
      end
      part J1 A1 B1 D1 rigid
      part Q1 c=A4 b=B5 e=D4
      net GND J1.1 Q1.e
      net BASE J1.2 Q1.b
      net OUT J1.3 Q1.c
      """,
    """
      1. Reversed part: Q1 is the wrong way round, with Q1.c at A4 (back A2)
         Fix: turn Q1 round in the same holes, so that Q1.c is at D4 (back D2)

      1 fault.
      """,
  )
}

test "a part that can't be turned doesn't take the blame from one that can" with scenarios {
  expect_faults(
    """
      board
         1 2 3 4 5 6
      A  . . . . . .
      B  . . . . . .
      C  . . . . . .
      D  . . . . . .
      end
      part Q1 e=A1 b=B1 c=D1
      part J1 1=D5 2=B5 3=A5 rigid
      net GND J1.1 Q1.e
      net BASE J1.2 Q1.b
      net OUT J1.3 Q1.c
      """,
    """
      1. Reversed part: Q1 is the wrong way round, with Q1.e at A1 (back A6)
         Fix: turn Q1 round in the same holes, so that Q1.e is at D1 (back D6)

      1 fault.
      """,
  )
}

test "a rigid row that's evenly spaced is turned" with scenarios {
  expect_faults(
    """
      board
         1 2 3 4 5 6
      A  . . . . . .
      B  . . . . . .
      C  . . . . . .
      end
      part J1 A1 B1 C1 rigid
      part U1 out=A4 gnd=B4 in=C4 rigid
      net RAW J1.1 U1.in
      net GND J1.2 U1.gnd
      net VCC J1.3 U1.out
      """,
    """
      1. Reversed part: U1 is the wrong way round, with U1.out at A4 (back A3)
         Fix: turn U1 round in the same holes, so that U1.out is at C4 (back C3)

      1 fault.
      """,
  )
}

test "a rigid square is turned" with scenarios {
  expect_faults(
    """
      board
      A  . . . . x . . . .
      B  . . . . . . . . .
      C  . . . . x . . . .
      end
      part J1 A1 rigid
      part J2 A9 rigid
      part J3 C1 rigid
      part J4 C9 rigid
      part BR1 +=A3 a=A7 b=C3 -=C7 rigid
      net GND J1.1 BR1.-
      net AC2 J2.1 BR1.b
      net AC1 J3.1 BR1.a
      net VCC J4.1 BR1.+
      """,
    """
      1. Reversed part: BR1 is the wrong way round, with BR1.+ at A3 (back A7)
         Fix: turn BR1 round in the same holes, so that BR1.+ is at C7 (back C3)

      1 fault.
      """,
  )
}
