import random
import ./helpers { file_of, layout_of, names }
import ./model { random_layout }

const blank = "..... ..... ..... ..... ....."

fn complaint(text: Str) -> Text {
  _ = parse(text) catch e { return "{e.line_number}: {e.message}" }
  "accepted"
}

fn refusal(statements: Str) -> Text {
  _ = layout_of(blank, statements) catch e { return e.message }
  "accepted"
}

fn pin_holes(statement: Str) -> Text {
  names(layout_of(blank, statement).pins.map(pin => pin.hole))
}

test "parts, links and nets come in any order, and a net may take several lines" {
  layout = layout_of(
    blank,
    "net N R1.2; part R1 A1 b1 symmetric; part D1 a=B2 k=C2; net N D1.a; link A5 C5",
  )
  expect layout.pins.map(pin => pin.name).join(" ") == "R1.1 R1.2 D1.a D1.k"
  expect layout.pins.map(pin => layout.nets[pin.net] else "-").join(" ") == "- N N -"
  expect layout.pins[0].net != layout.pins[3].net
  expect layout.pins.map(pin => pin.twin) == [1, 0, none, none]
  expect layout.board.links.size == 1
}

// Writes a line for each part, each link and each pin that's in a net.
fn statements_of(layout: Layout) -> List<Text> {
  parts = layout.parts.map(part => {
    pins = part.pins.map(pin => copy layout.pins[pin])
    var line = "part {part.name} {names(pins.map(pin => pin.hole))}"
    if pins.any(pin => pin.twin is not none) { line += " symmetric" }
    for leg, pin in pins {
      if pin.twin is not none { line += " {leg + 1}" }
    }

    line + if part.is_rigid { " rigid" } else { "" }
  })

  links = layout.board.links.map(link => "link {names([link.from, link.to])}")
  parts + links + layout.pins.filter_map(pin => "net {try layout.nets[pin.net]} {pin.name}")
}

test "a layout that's written out reads back, with the same pins in each net" (seed: u64) {
  var rng = random.new(seed)
  layout = random_layout(edit rng, is_tidy: false)
  strips = drawing.draw(layout.board, :front, _ => '.')
  found = parse((["board"] + strips + ["end"] + statements_of(layout)).join("\n"))
  expect found.board == layout.board and found.parts == layout.parts
  expect found.pins.size == layout.pins.size
  for a, pin in layout.pins {
    expect Pin { ..found.pins[a], net: pin.net } == pin
    expect found.nets[found.pins[a].net] == layout.nets[pin.net]
    for b, other in layout.pins {
      expect (found.pins[a].net == found.pins[b].net) == (pin.net == other.net)
    }
  }
}

test "a part with more legs names its two symmetric ones" {
  layout = layout_of(blank, "part RV1 A1 B1 C1 symmetric 3 1 rigid")
  expect layout.pins.map(pin => pin.twin) == [2, none, 0]
  expect layout.parts[0].is_rigid
}

test "a dip's pins run counterclockwise, whichever way it faces" {
  expect pin_holes("dip U1 1=A1 6=A4") == "A1 B1 C1 C4 B4 A4"
  expect pin_holes("dip U1 1=C4 6=C1") == "C4 B4 A4 A1 B1 C1"
  expect pin_holes("dip U1 1=D1 6=A1") == "D1 D2 D3 A3 A2 A1"
  expect pin_holes("dip U1 1=A3 6=D3") == "A3 A2 A1 D1 D2 D3"
}

test "comments, a byte-order mark and CR LF are allowed" {
  layout =
    parse("\u{feff}# title\r\nboard # small\r\n..\r\nend\r\npart J A1\r\nnet RESET# J.1 # low")
  expect layout.nets[layout.pins[0].net] == "RESET#"
}

test "a source knows where its strips, links and legs are written" {
  source = parse_source("""
    board
     1 2 3
    A . . .
    # a gap
    B . . .
    end
    net N rigid.1
    link A1 B1
    part rigid A2 rigid k=B2 symmetric 1 k
    dip U1 1=A1 4=A3
    link A3 B3
    """)
  expect source.strip_lines == [3, 5] and source.link_lines == [8, 11]
  expect source.leg_words.map(word => (word.pin, word.line_number, word.position))
    == [(0, 9, 2), (1, 9, 4), (2, 10, 2), (5, 10, 3)]
}

test "a mistake is reported with its line" {
  expect complaint("") == "1: the layout is empty"
  expect complaint("\npart R1 A1") == "2: a layout begins with the line 'board'"
  expect complaint("board\n...") == "1: the board's drawing has no 'end'"
  expect complaint("board\nend") == "1: the board has no strips"
  expect complaint(file_of("... ..", "")) == "3: strip B has 2 holes, but strip A has 3"
  expect complaint(file_of("...", ";wire A1 A2"))
    == "5: expected part, dip, link or net, but found 'wire'"
}

test "bad parts are refused" {
  expect refusal("part R1").starts_with("expected a name and holes")
  expect refusal("part R1 rigid") == "R1 has no legs"
  expect refusal("part R1 A1 12") == "'12' isn't a hole, such as C5"
  expect refusal("part R1 A1 F1") == "F1 is off the board, whose last hole is E5"
  expect refusal("part R1 =A1") == "'=A1' needs a leg's name before the ="
  expect refusal("part a=A1 k=B1") == "a part's name comes before its legs"
  expect refusal("part R1 A1 1=B1") == "there's already a pin R1.1"
  expect refusal("part R1 A1; part R1 a=B1") == "there's already a part R1"
  ending = each("symmetric", "B1 C1 symmetric", "B1 symmetric 1 1", "B1 symmetric 1 3")
  expect refusal("part R1 A1 {ending}").starts_with("a symmetric part has two legs")
}

test "bad dips are refused" {
  expect refusal(each("dip U1", "dip U1 A1 A4", "dip U1 2=A1 8=A4", "dip U1 1=A1 z=A4"))
    == dip_usage
  expect refusal("dip U1 1=A1 7=A4") == "a dip has an even number of pins"
  expect refusal(each("dip U1 1=A1 8=B4", "dip U1 1=A1 8=A1"))
    == "a dip's last pin is straight across from pin 1"
  expect refusal("dip U1 1=A1 9223372036854775806=A4") == "pin 6 is off the board"
}

test "bad links and nets are refused" {
  expect refusal("link A1").starts_with("expected two holes")
  expect refusal("link A1 a1") == "a link needs two different holes"
  expect refusal("net N").starts_with("expected a name and pins")
  expect refusal("net N R1.1") == "no part has a pin R1.1"
  expect refusal("part R1 A1 B1; net R1.1 R1.2") == "R1.1 is a pin, and a net's name comes first"
  expect refusal("part R1 A1; net N R1.1; net M R1.1") == "R1.1 is already in net N"
}
