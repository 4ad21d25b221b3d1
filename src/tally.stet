// The lines that --fix-to adds to the report: which fixes it left out, and what it wrote.
import ./checker { Diagnosis }

pub fn tally(file: Str, diagnosis: Diagnosis, left_out: [Int], faults_left: Int) -> List<Text> {
  var lines = List<Text>()
  if not left_out.is_empty() {
    lines.push("Not made: {left_out.map(number => "{number}").join(", ")}.")
  }

  fixes_made = diagnosis.fix_count() - left_out.size
  fixes = if fixes_made == 1 { "fix" } else { "fixes" }
  faults = if faults_left == 1 { "fault" } else { "faults" }
  lines + ["Wrote {file}: {fixes_made} {fixes} made, {faults_left} {faults} left."]
}
