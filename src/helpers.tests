import ./checker { diagnose }
import ./edits { Edit }
import ./holes { Hole, parse_hole }
import ./layout { Layout }
import ./parser { parse }

pub fn at(name: Str) -> Hole { parse_hole(name) else panic("a test names a hole") }

pub fn names(holes: [Hole]) -> Text { holes.map(hole => hole.name()).join(" ") }

// Writes a layout file on one line: spaces separate the strips, and semicolons the statements.
pub fn file_of(strips: Str, statements: Str) -> Text {
  "board\n" + strips.replace(" ", "\n") + "\nend\n" + statements.replace(";", "\n") + "\n"
}

pub fn layout_of(strips: Str, statements: Str) -> Layout { parse(file_of(strips, statements)) }

// Sums up what's found, as in "short: drill A3; broken: link A1 B1".
pub fn summary(strips: Str, statements: Str) -> Text {
  diagnosis = diagnose(layout_of(strips, statements))
  findings = diagnosis.plan.findings.map(finding => {
    kind = match finding.fault {
      :short(_, _) => "short"
      :broken(_, _) => "broken"
      :crowded(_) => "crowded"
      :no_copper(_) => "no copper"
    }

    match finding.fix {
      :edits(edits) => "{kind}: " + edits.map(change => brief(change)).join(", ")
      :made_above => "{kind}: above"
      :by_hand => "{kind}: by hand"
    }
  })

  parts = diagnosis.plan.judged.parts
  (diagnosis.reversals.map(reversal => "reversed {parts[reversal.part].name}") + findings).join(
    "; "
  )
}

fn brief(change: Edit) -> Text {
  match change {
    :cut(:drill(hole)) => "drill {hole.name()}"
    :cut(:knife(hole)) => "knife {hole.name()}"
    :restore(:drill(hole) | :knife(hole)) => "restore {hole.name()}"
    :add_link(link) => "link {names([link.from, link.to])}"
    :remove_link(link) => "unlink {names([link.from, link.to])}"
    :move_leg(_, from, to) => "move {names([from, to])}"
  }
}
