import random
import ./helpers { layout_of, names, summary }
import ./holes { row_name }
import ./model

fn oriented(strips: Str, statements: Str) -> Text {
  var layout = layout_of(strips, statements)
  orient(edit layout)
  names(layout.pins.filter(pin => pin.name.starts_with("R")).map(pin => pin.hole))
}

fn has_bit(bits: Int, position: Int) -> Bool { ((bits >> position) & 1) == 1 }

fn contact_count(layout: Layout) -> Int {
  // These tests' strips are whole, so a strip is an island.
  Set.of(layout.pins.map(pin => (pin.net, pin.hole.row))).size
}

test "each leg goes to the strip of its net" {
  legs = each("A2 B2", "B2 A2")
  expect oriented(".. ..", "part J A1 B1; part R {legs} symmetric; net P J.1 R.2; net N J.2 R.1")
    == "B2 A2"
}

test "only the named legs of a larger part are swapped" {
  statements = "part J A1 B1 C1; part R A2 B2 C2 symmetric 1 3; net P J.1 R.3; net N J.3 R.1"
  expect oriented(".. .. ..", statements) == "C2 B2 A2"
}

test "across a missing cut, each leg goes to the side of its net" {
  parts = "part J A1 A6; part R1 A3 A4 symmetric; part R2 A2 A5 symmetric"
  expect oriented("......", "{parts}; net P J.1 R1.2 R2.1; net N J.2 R1.1 R2.2") == "A4 A3 A2 A5"
}

test "a leg that stands between two pins of a net is given to that net" {
  expect oriented("....", "part J A2 A4; part R A1 A3 symmetric; net P J.1 J.2 R.1") == "A3 A1"
}

test "parts in parallel are turned so that one cut frees the net that only they are in" {
  parts = "part J A2; part R1 A1 A4 symmetric; part R2 A3 A5 symmetric"
  expect oriented(".....", "{parts}; net P J.1 R1.2 R2.2; net N R1.1 R2.1") == "A4 A1 A5 A3"
  expect oriented(
    ".......",
    "part J A5; part R1 A1 A6 symmetric; part R2 A4 A7 symmetric; net P J.1 R1.1 R2.1; net N R1.2 R2.2",
  ) == "A1 A6 A4 A7"
}

test "right boards are oriented however many parts depend on each other" (
  flips: u32,
  is_ring: Bool,
) {
  var statements = ""
  for i in 0..30 {
    (from, to) = if is_ring { (i, (i + 1) % 30) } else { (0, 1) }
    (first, second) = if has_bit(flips, i) { (from, to) } else { (to, from) }
    statements += "part R{i} {row_name(from)}{i + 1} {row_name(to)}{i + 1} symmetric;"
    statements += "net N{first} R{i}.1; net N{second} R{i}.2;"
  }

  var layout = layout_of((".".repeat(30) + " ").repeat(30), statements)
  orient(edit layout)
  expect contact_count(layout) == if is_ring { 30 } else { 2 }
}

type Few = Int where 0 <= it < 4
data Resistor { rows: (Few, Few), nets: (Few, Few), is_symmetric: Bool }
type Resistors = List<Resistor> where it.size <= 8

test "no other way round has fewer faults" (resistors: Resistors) {
  var statements = ""
  for i, r in resistors {
    flag = if r.is_symmetric { "symmetric" } else { "" }
    statements += "part R{i} {row_name(r.rows.0)}{i + 1} {row_name(r.rows.1)}{i + 1} {flag};"
    statements += "net N{r.nets.0} R{i}.1; net N{r.nets.1} R{i}.2;"
  }

  var layout = layout_of("........ ".repeat(4), statements)
  orient(edit layout)
  for swaps in 0..(1 << resistors.size) {
    var other = copy layout
    for i, r in resistors {
      if r.is_symmetric and has_bit(swaps, i) { other.swap_legs(2 * i, 2 * i + 1) }
    }

    expect contact_count(layout) <= contact_count(other)
  }
}

test "a stray link across a long chain of resistors is its only fault" {
  var statements = "link L4 N4"
  for i in 0..13 {
    statements += "; part R{i} {row_name(i)}{i % 2 + 1} {row_name(i + 1)}{i % 2 + 1} symmetric"
    statements += "; net N{i} R{i}.1; net N{i + 1} R{i}.2"
  }

  expect summary(".... ".repeat(14), statements) == "short: unlink L4 N4"
}

// The resistors are wired right, and then a few of their legs slip to another strip.
test "a large network with a few mistakes is read as kindly as it was meant" (seed: u64) {
  var rng = random.new(seed)
  (count, strips) = (rng.between(13, 60), rng.between(6, 30))
  var statements = ""
  for i in 0..count {
    [from, to] = rng.sample(List.filled_by(strips, row => row), 2)[..] else panic("two strips")
    statements += "part R{i} {row_name(from)}{i + 1} {row_name(to)}{i + 1} symmetric;"
    statements += "net N{from} R{i}.1; net N{to} R{i}.2;"
  }

  var meant = layout_of((".".repeat(count) + " ").repeat(strips), statements)
  for _ in 0..rng.between(1, 6) {
    meant.pins[rng.below(2 * count)].hole.row = rng.below(strips)
  }

  var layout = model.with_random_swaps(edit rng, meant)
  orient(edit layout)
  expect contact_count(layout) <= contact_count(meant)
}

test "an unused leg is read as in the one drilled hole, even if the other way has fewer breaks" {
  statements = "part J C1; part R {each("A1 B1", "B1 A1")} symmetric; link A1 C2; net P J.1 R.1"
  expect oriented("x. .. ..", statements) == "B1 A1"
}

test "if both holes are drilled, the used leg is read as in the later one" {
  statements = "part J {each("A3", "B3")}; part R {each("A1 B1", "B1 A1")} symmetric; net P J.1 R.1"
  expect oriented("x.. x..", statements) == "B1 A1"
}

// An RC filter on three strips, with R1's second leg in B1 when it belongs in A1.
const filter = "part J1 C3 B3 rigid; part R1 C1 B1 symmetric; part R2 A5 B5 symmetric;"
  + "part C1 A7 B7 symmetric; net IN J1.1 R1.1"

test "a tie isn't settled by the order of the nets, or hidden by spare parts that tie too" {
  (ground, out) = ("net GND J1.2 R2.2 C1.2", "net OUT R1.2 R2.1 C1.1")
  nets = each("{ground}; {out}", "{out}; {ground}")
  spares = List
    .filled_by(20, i => "part S{i} {row_name(2 * i + 3)}1 {row_name(2 * i + 4)}1 symmetric")
    .join(";")
  statements = each("{spares}; {filter}; {nets}", "{filter}; {spares}; {nets}")
  expect summary("......... ".repeat(43), statements) == "short: move B1 A1"
}

test "a tie is settled on the board with its reversed parts turned" {
  nets = "net GND J1.2 R2.2 C1.2; net OUT R1.2 R2.1 C1.1"
  diode = "part K D1 E1 rigid; part D1 E3 D3; net X K.1 D1.1; net Y K.2 D1.2"
  expect summary("......... ".repeat(5), "{filter}; {nets}; {diode}")
    == "reversed D1; short: move B1 A1"
}

test "legs in one net are read the way round that one step mends" {
  parts = "part P C2 C4 A4 symmetric 1 2; part Q D1 A1 symmetric; net X P.3 Q.2; net Y P.1 P.2"
  links = "link B3 A2; link C3 D3; link D4 C1; link A3 B4"
  expect summary(".... x... .... ....", "{parts}; net Z Q.1; {links}") == "short: drill D2"
}
