// The findings so far. Other modules look for faults and propose fixes, and this one decides which
// fixes may be suggested. Each is tried on the board that the earlier ones leave, so they can all
// be made together.
import ./board { Link }
import ./clearance { Obstacle, comes_first, first_in_way, is_blocked }
import ./edits {
  Edit, are_workable, covered_holes_stay, edited, has_cuts_last, has_same_rigid_parts,
  has_short_moves, is_workable, results_from, rigid_parts_stay, spares_covered_holes,
  spares_rigid_legs, stays_within_reach, has_legs_in_reach, legs_stay_in_reach, is_trade,
  trades_holes,
}
import ./holes { Hole }
import ./layout { Layout }
import ./room { max_reach }
import ./rules { Survey, cuts_separate_nothing, does_no_harm, last_cuts_are_safe }
import ./tracing { find_path }

pub type Fault =
  | short(from: Size, to: Size)   // These pins are connected, and shouldn't be.
  | broken(from: Size, to: Size)  // These pins should be connected, and aren't.
  | crowded(Hole)                 // More than one leg or wire is in this hole.
  | no_copper(Hole)               // Something is in this hole, which is drilled out.

pub type Fix =
  | edits(List<Edit>)
  | made_above  // An earlier finding's fix clears this fault too.
  | by_hand     // No small, safe edit was found.

pub data Finding {
  fault: Fault,
  path: List<Hole>,  // only for a short
  fix: Fix,
  obstacles: Map<Link, Obstacle> = Map(),  // for each link that the fix adds and that isn't clear
}

// Whether a finding has an obstacle for each new link that's blocked, on the board that its fix
// leaves.
pub spec fn has_obstacles(after: Layout, finding: Finding) -> Bool {
  opaque
  :edits(edits) = finding.fix else return true
  every change in edits {
    if change is :add_link(link) and is_blocked(after, link) {
      finding.obstacles.get(link) is some(obstacle) and comes_first(after, link, obstacle)
    }
  }
}

pub spec fn shorts_have_paths(layout: Layout, findings: [Finding]) -> Bool {
  every finding in findings { has_path(layout, finding) }
}

pub spec fn has_path(layout: Layout, finding: Finding) -> Bool {
  :short(from, to) = finding.fault else return true
  from < layout.pins.size
    and to < layout.pins.size
    and layout.board.is_path(finding.path, layout.pins[from].hole, layout.pins[to].hole)
}

// The board between two fixes, and where each leg's reach is measured from by then.
spec data Stage { layout: Layout, anchors: List<Hole> }

// Whether a fix takes the board from one stage to the next, and does no harm on the way.
spec fn is_safe_step(before: Stage, fix: Fix, after: Stage) -> Bool {
  :edits(edits) = fix else return identical(before, after)
  results_from(before.layout, edits, after.layout)
    and does_no_harm(before.layout, after.layout)
    and cuts_separate_nothing(before.layout, edits)
    and if is_trade(before.layout, edits) {
      carries_anchors(before, after)
    } else {
      has_short_moves(before.layout, edits) and after.anchors == before.anchors
    }
}

// Whether each anchor has gone just the same way as its leg.
spec fn carries_anchors(before: Stage, after: Stage) -> Bool {
  before.anchors.size == after.anchors.size
    and after.anchors.size == after.layout.pins.size
    and after.layout.pins.size == before.layout.pins.size
    and every i in 0..before.anchors.size {
      after.layout.pins[i].hole.row - after.anchors[i].row
          == before.layout.pins[i].hole.row - before.anchors[i].row
        and after.layout.pins[i].hole.column - after.anchors[i].column
          == before.layout.pins[i].hole.column - before.anchors[i].column
    }
}

// A leg's reach is measured from its anchor, which starts as its hole on the judged board. A trade
// carries the anchor along with the leg, so it uses up no reach, and gives none back.
pub type Plan {
  pub readonly judged: Layout,   // as written, but with reversed parts turned and legs oriented
  pub readonly current: Survey,  // with every fix so far made
  pub readonly findings: List<Finding> = [],
  pub readonly anchors: List<Hole>,
  stages: ProofOnly<List<Stage>>,  // before each finding's fix, and after the last
}
  claim @stages.size == @findings.size + 1
    and identical(@stages[0].layout, @judged)
    and @stages[0].anchors == @judged.pins.map(pin => pin.hole)
    and identical(@stages[@findings.size].layout, @current.layout)
    and @stages[@findings.size].anchors == @anchors
    and every i, finding in @findings { is_safe_step(@stages[i], finding.fix, @stages[i + 1]) }
  claim every stage in @stages { has_legs_in_reach(stage.anchors, stage.layout) }
  claim every i, finding in @findings { has_obstacles(@stages[i + 1].layout, finding) }
  claim does_no_harm(@judged, @current.layout)
  claim shorts_have_paths(@judged, @findings)
  claim @judged.is_well_formed() and has_same_rigid_parts(@judged, @current.layout)
  claim every finding in @findings {
    if finding.fix is :edits(edits) {
      spares_rigid_legs(@judged, edits)
        and spares_covered_holes(@judged, edits)
        and has_cuts_last(edits)
    }
  }

pub fn Plan.new(layout: Layout) -> Plan {
  proved require layout.is_well_formed()

  anchors = layout.pins.map(pin => pin.hole)
  Plan {
    judged: layout,
    current: Survey(layout),
    anchors,
    stages: proof_only([Stage { layout, anchors }]),
  }
}

// The board once a finding's whole fix is made, after all of those above it.
pub spec fn Plan.board_after(self, index: Int) -> Layout {
  if @stages.get(index + 1) is some(stage) { stage.layout } else { @current.layout }
}

// Whether these edits would do no harm, and overstretch no leg.
pub spec fn Plan.allows(self, edits: [Edit], after: Layout) -> Bool {
  does_no_harm(@current.layout, after)
    and (is_trade(@current.layout, edits) or stays_within_reach(@anchors, edits))
}

// Returns the board that these edits would leave, or none if they'd do harm or overstretch a leg.
pub fn Plan.preview(self, edits: [Edit]) -> Survey? {
  claim (result is not none) == @allows(edits, edited(@current.layout, edits))
  claim if result is some(after) { identical(after.layout, edited(@current.layout, edits)) }

  overstretches =
    edits.any(change => change is :move_leg(pin, _, to) and @anchors[pin].distance(to) > max_reach)
  if overstretches and not trades_holes(@current.layout, edits) { return none }

  after = Survey(edited(@current.layout, edits))
  if @current.may_become(after) { after } else { none }
}

// Reports a fault with these edits as its fix, unless `preview` refuses them.
pub fn Plan.suggest(edit self, fault: Fault, edits: [Edit]) -> Bool {
  proved require is_workable(@current.layout, edits)
  claim result == (old self).allows(edits, edited(old @current.layout, edits))
  claim if result {
    identical(@current.layout, edited(old @current.layout, edits))
      and adds_one(old @findings, @findings, fault, :edits(edits))
  } else {
    identical(self, old self)
  }

  after = @preview(edits) else return false
  proof covered_holes_stay(@judged, @current.layout)
  proof last_cuts_are_safe(@current.layout, edits, after.layout)
  proof rigid_parts_stay(@current.layout, edits, after.layout)
  proof legs_stay_in_reach(@anchors, @current.layout, edits, after.layout)
  @findings.push(finding_of(@judged, @current.layout, after.layout, fault, :edits(edits)))
  if trades_holes(@current.layout, edits) {
    @anchors = carried(@anchors, @current.layout, after.layout)
  }

  @current = after
  @stages = proof_only(@stages + [Stage { layout: @current.layout, anchors: @anchors }])
  true
}

fn carried(anchors: [Hole], before: Layout, after: Layout) -> List<Hole> {
  List.filled_by(anchors.size, pin => {
    (from, to) = (before.pins[pin].hole, after.pins[pin].hole)
    Hole {
      row: anchors[pin].row + to.row - from.row,
      column: anchors[pin].column + to.column - from.column,
    }
  })
}

// Suggests the first of these fixes that does no harm and leaves the fault's pins as they should
// be, if there is one.
pub fn Plan.suggest_first(edit self, fault: Fault, fixes: [List<Edit>]) -> Bool {
  proved require are_workable(@current.layout, fixes)

  for edits in fixes {
    after = @preview(edits) else continue
    is_enough = match fault {
      :short(a, b) => not after.connects(a, b)
      :broken(a, b) => after.connects(a, b)
      :crowded(_) | :no_copper(_) => true
    }

    if is_enough { return @suggest(fault, edits) }
  }

  false
}

// Reports a fault that has no edits of its own.
pub fn Plan.note(edit self, fault: Fault, fix: Fix) {
  proved require fix is not :edits(_)

  @findings.push(finding_of(@judged, @current.layout, @current.layout, fault, fix))
  @stages = proof_only(@stages + [Stage { layout: @current.layout, anchors: @anchors }])
}

spec fn adds_one(before: [Finding], after: [Finding], fault: Fault, fix: Fix) -> Bool {
  after.last() is some(last)
    and after == before + [last]
    and last.fault == fault
    and last.fix == fix
}

// `before` and `after` are the board on each side of the fix.
fn finding_of(judged: Layout, before: Layout, after: Layout, fault: Fault, fix: Fix) -> Finding {
  claim has_path(judged, result) and result.fault == fault and result.fix == fix
  claim has_obstacles(after, result)

  var obstacles = Map<Link, Obstacle>()
  if fix is :edits(edits) {
    for change in edits {
      if change is :add_link(link) and first_in_way(after, link) is some(obstacle) {
        obstacles[link] = obstacle
      }
    }
  }

  :short(from, to) = fault else return Finding { fault, path: [], fix, obstacles }
  Finding {
    fault,
    path: short_path(judged, before, judged.pins[from].hole, judged.pins[to].hole),
    fix,
    obstacles,
  }
}

// Returns a path on the judged board, and if it can, one that the fixes so far have left whole.
// Cuts are looked for on a path that passes no other pin, so that one comes first.
fn short_path(judged: Layout, current: Layout, from: Hole, to: Hole) -> List<Hole> {
  claim judged.board.is_path(result, from, to)

  remains = judged.board.shared_with(current.board)
  legs = Set.of(current.pins.map(pin => pin.hole))
  find_path(remains, from, to, hole => not legs.has(hole))
    else find_path(remains, from, to, _ => true)
    else find_path(judged.board, from, to, _ => true)
    else panic("no fix makes a short, so the judged board has this one")
}
