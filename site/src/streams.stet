// The drawing of the pipeline. One stream enters at the left, and each stage draws off its share.
import ./outcomes { Outcome }

// The drawing is 1000 by 100, and has five columns: the log, and then one for each outcome.
const column_width = 200.0
const floor = 100.0
const depth = 58.0
const spout_width = 150.0
const bend = 70.0

// The outline of an outcome's stream, as an SVG path. `counts` has one number for each outcome.
pub fn outline(outcome: Outcome, counts: [Int]) -> Text {
  stage = Int(outcome)
  if counts[stage] == 0 { return "" }
  total = F64(counts.sum())
  share = F64(counts[stage]) / total

  // The first stage's share is at the bottom, so that no two streams cross.
  top = depth * F64(counts[stage + 1..].sum()) / total
  bottom = top + depth * share
  middle = column_width * (F64(stage) + 1.5)
  (left, right) = (middle - spout_width * share / 2.0, middle + spout_width * share / 2.0)

  [y1, y2, x1, x2, turn] = [top, bottom, left, right, left - bend].map(n => n.to_fixed(1))
    else panic("there are five numbers")
  "M0 {y1} H{turn} Q{x2} {y1} {x2} {floor} H{x1} Q{x1} {y2} {turn} {y2} H0 Z"
}

expect outline(:hidden, [1, 1, 0, 2]) == ""
expect outline(:folded, [1, 1, 0, 2]).starts_with("M0 29.0 H411.3 Q518.8 29.0 518.8")
expect outline(:canceled, [1, 1, 0, 2]).ends_with("Q281.3 58.0 211.3 58.0 H0 Z")
