// Shows that areas are proportional to weights and totals.

part of proved

// The rule that `pack` claims for a radius makes a leaf's area its weight times a factor that the
// whole chart shares, beyond rounding.
pub proof fn area_follows_weight(circle: Circle, node: Node, unit_radius: F64) {
  require is_to_scale(circle, node, unit_radius), 1e-15 <= unit_radius <= 1e15
  claim if node.kind is :leaf(weight) and 1e-25 <= weight <= 1e25 {
    fair = unit_radius * unit_radius * weight
    (circle.radius * circle.radius - fair).abs() <= 1e-14 * fair
  }
}

// The same goes for an overview's solid bubbles and their totals, whatever their kinds.
pub proof fn area_follows_total(overview: Overview, at: Size) {
  require 0 < at < overview.bubbles.size, overview.bubbles[at].kind.is_solid()
  require 1e-15 <= overview.chart.unit_radius <= 1e15, 1e-25 <= overview.bubbles[at].total <= 1e25

  spec radius = overview.bubbles[at].circle.radius
  spec fair = overview.chart.unit_radius * overview.chart.unit_radius * overview.bubbles[at].total
  claim (radius * radius - fair).abs() <= 1e-14 * fair
}
