import ./holes { Hole, parse_hole }

pub fn at(name: Str) -> Hole { parse_hole(name) else panic("a test names a hole") }

pub fn names(holes: [Hole]) -> Text { holes.map(hole => hole.name()).join(" ") }
