// Reads a layout file. README.md describes the format.
import ./board { Board, Link }
import ./drawing
import ./holes { Hole, parse_hole }
import ./layout { Layout, Part, Pin }

pub data ParseError { line_number: Int, message: Text }

// The word of a line, counted from 0, that gives a pin's hole.
pub data LegWord { pin: Size, line_number: Int, position: Size }

// A layout file, and where each thing is written in it. Only two of a dip's pins have a word.
pub data Source {
  text: Text,
  layout: Layout,
  strip_lines: List<Int>,
  link_lines: List<Int>,
  leg_words: List<LegWord>,
}

data Mistake { message: Text }
data Line { number: Int, words: List<Text> }
data Leg { name: Text, hole: Hole }

type Parser {
  layout: Layout,
  pin_numbers: Map<Text, Size> = Map(),
  net_numbers: Map<Text, Size> = Map(),
}

pub fn parse(text: Str) -> Layout {
  claim if succeeds { result.is_well_formed() }

  parse_source(text).layout
}

pub fn parse_source(text: Str) -> Source {
  claim if succeeds { result.layout.is_well_formed() and result.text == text }

  lines = lines_of(text)
  first = lines.first() else fail ParseError { line_number: 1, message: "the layout is empty" }
  if first.words != ["board"] {
    fail ParseError { line_number: first.number, message: "a layout begins with the line 'board'" }
  }

  end = lines.find_where(line => line.words == ["end"])
    else fail ParseError { line_number: first.number, message: "the board's drawing has no 'end'" }

  var board = Board { rows: 0, columns: 0 }, strip_lines = List<Int>()
  for line in lines[1..end] {
    drawing.add_strip(edit board, line.words.join(" ")) catch e {
      fail ParseError { line_number: line.number, message: e.message }
    }

    if board.rows > strip_lines.size { strip_lines.push(line.number) }
  }

  if board.rows == 0 {
    fail ParseError { line_number: first.number, message: "the board has no strips" }
  }

  // Nets are read last, so that they may come before the parts that they name.
  var parser = Parser { layout: Layout { board, parts: [], pins: [], nets: [] } }
  var link_lines = List<Int>(), leg_words = List<LegWord>()
  for line in lines[end + 1..].sorted_by(line => line.words[0] == "net") {
    parser.read_statement(line.words) catch e {
      fail ParseError { line_number: line.number, message: e.message }
    }

    parts = parser.layout.parts
    match line.words[0] {
      "link" => link_lines.push(line.number)
      "part" | "dip" => leg_words += line.leg_words(parts[parts.size - 1].pins)
      else => {}
    }
  }

  Source { text, layout: parser.layout, strip_lines, link_lines, leg_words }
}

// Where the line that has just been read as a part with these pins gives their holes.
fn Line.leg_words(self, pins: [Size]) -> List<LegWord> {
  placed: List<Size> = if @words[0] == "dip" { [pins[0], pins[pins.size - 1]] } else { copy pins }
  var found = List<LegWord>()
  for position in 2..@words.size {
    if found.size < placed.size and @words[position] != "rigid" {
      found.push(LegWord { pin: placed[found.size], line_number: @number, position })
    }
  }

  found
}

// A comment begins at a word that starts with #, so a name such as RESET# is allowed.
fn lines_of(text: Str) -> List<Line> {
  var lines = List<Line>()
  for index, line in text.trim_prefix("\u{feff}").lines() {
    var words: List<Text> = line.words().map(word => copy word)
    if words.find_where(word => word.starts_with("#")) is some(comment) { words.truncate(comment) }
    if not words.is_empty() { lines.push(Line { number: index + 1, words }) }
  }

  lines
}

fn mistake(message: Str) -> Mistake { Mistake { message } }

fn Parser.read_statement(edit self, words: [Text]) {
  proved require @layout.is_well_formed()
  claim if succeeds { @layout.is_well_formed() }

  match words {
    ["part", name, _, ..] => @read_part(name, words[2..])
    ["part", ..] => fail mistake("expected a name and holes, as in 'part R1 A3 D3'")
    ["dip", name, first, last] => @add_part(name, @dip_legs(first, last), is_rigid: true)
    ["dip", ..] => fail mistake(dip_usage)
    ["link", from, to] => @read_link(from, to)
    ["link", ..] => fail mistake("expected two holes, as in 'link A3 D3'")
    ["net", name, _, ..] => @read_net(name, words[2..])
    ["net", ..] => fail mistake("expected a name and pins, as in 'net GND R1.2 U1.4'")
    else => fail mistake("expected part, dip, link or net, but found '{words[0]}'")
  }
}

fn Parser.hole(self, word: Str) -> Hole {
  hole = parse_hole(word) else fail mistake("'{word}' isn't a hole, such as C5")
  board = @layout.board
  if not board.has(hole) {
    corner = Hole { row: board.rows - 1, column: board.columns - 1 }
    fail mistake("{word} is off the board, whose last hole is {corner.name()}")
  }

  hole
}

// Reads "k=C5", or "C5" for a leg that's named by its position.
fn Parser.leg(self, word: Str, position: Int) -> Leg {
  (name, some(hole)) = word.cut('=') else return Leg { name: "{position}", hole: @hole(word) }
  if name.is_empty() { fail mistake("'{word}' needs a leg's name before the =") }
  Leg { name, hole: @hole(hole) }
}

fn Parser.read_link(edit self, from: Str, to: Str) {
  link = Link { from: @hole(from), to: @hole(to) }
  if link.from == link.to { fail mistake("a link needs two different holes") }
  @layout.board.links.push(link)
}

fn Parser.read_part(edit self, name: Str, details: [Text]) {
  proved require @layout.is_well_formed()
  claim if succeeds { @layout.is_well_formed() }

  words = details.filter(word => word != "rigid")
  legs_end = words.find_where(word => word == "symmetric") else words.size
  if legs_end == 0 { fail mistake("{name} has no legs") }

  legs = List.filled_by(legs_end, index => @leg(words[index], index + 1))
  first_pin = @layout.pins.size
  @add_part(name, legs, is_rigid: words.size < details.size)
  if legs_end < words.size {
    (a, b) = symmetric_legs(legs, words[legs_end + 1..])
    @layout.pins[first_pin + a].twin = first_pin + b
    @layout.pins[first_pin + b].twin = first_pin + a
  }
}

// Returns the positions of the two legs that may be swapped.
fn symmetric_legs(legs: [Leg], names: [Text]) -> (Size, Size) {
  if names.is_empty() and legs.size == 2 { return (0, 1) }
  positions = names.map(name => legs.find_where(leg => leg.name == name))
  if positions is [some(a), some(b)] and a != b { return (a, b) }
  fail mistake("a symmetric part has two legs, or names two of its legs, as in 'symmetric 1 3'")
}

const dip_usage = "expected a name, pin 1 and the last pin, as in 'dip U1 1=B5 8=B8'"

// The last pin is across from pin 1, and the pins run counterclockwise as seen from the front. So
// those two holes fix the chip's width and the way that it faces.
fn Parser.dip_legs(self, first_word: Str, last_word: Str) -> List<Leg> {
  (first, last) = (@leg(first_word, 0), @leg(last_word, 0))
  count = last.name.to_int() else fail mistake(dip_usage)
  if first.name != "1" or count < 2 { fail mistake(dip_usage) }
  if count % 2 != 0 { fail mistake("a dip has an even number of pins") }

  down = (last.hole.column - first.hole.column).sign()
  along = (first.hole.row - last.hole.row).sign()
  if (down == 0) == (along == 0) {
    fail mistake("a dip's last pin is straight across from pin 1")
  }

  var legs = List<Leg>()
  for index in 0..count {
    (corner, steps) = if index < count / 2 {
      (first.hole, index)
    } else {
      (last.hole, count - 1 - index)
    }

    hole = Hole { row: corner.row + steps * down, column: corner.column + steps * along }
    if not @layout.board.has(hole) { fail mistake("pin {index + 1} is off the board") }
    legs.push(Leg { name: "{index + 1}", hole })
  }

  legs
}

fn Parser.add_part(edit self, name: Str, legs: [Leg], is_rigid: Bool) {
  proved require @layout.is_well_formed()
  claim if succeeds { @layout.is_well_formed() }
  claim if succeeds {
    @layout.pins.size == old @layout.pins.size + legs.size
      and every i in old @layout.pins.size..@layout.pins.size {
        @layout.pins[i].twin is none and @layout.pins[i].part == old @layout.parts.size
      }
  }

  if name.has('=') { fail mistake("a part's name comes before its legs") }
  if @layout.parts.any(part => part.name == name) { fail mistake("there's already a part {name}") }

  var part = Part { name, pins: [], is_rigid }
  for leg in legs {
    pin_name = "{name}.{leg.name}"
    if @pin_numbers.has(pin_name) { fail mistake("there's already a pin {pin_name}") }
    @pin_numbers[pin_name] = @layout.pins.size
    part.pins.push(@layout.pins.size)
    @layout.pins.push(Pin {
      name: pin_name,
      part: @layout.parts.size,
      net: @layout.nets.size,
      hole: leg.hole,
    })

    @layout.nets.push(none)
  }

  @layout.parts.push(part)
}

fn Parser.read_net(edit self, name: Str, pin_names: [Text]) {
  proved require @layout.is_well_formed()
  claim if succeeds { @layout.is_well_formed() }

  if @pin_numbers.has(name) {
    fail mistake("{name} is a pin, and a net's name comes first")
  }

  if not @net_numbers.has(name) {
    @net_numbers[name] = @layout.nets.size
    @layout.nets.push(name)
  }

  for pin_name in pin_names {
    number = @pin_numbers.get(pin_name) else fail mistake("no part has a pin {pin_name}")
    if @layout.nets[@layout.pins[number].net] is some(other) {
      fail mistake("{pin_name} is already in net {other}")
    }

    @layout.pins[number].net = @net_numbers[name]
  }
}
