// Stands in for friction: an unseen hoop, which a loop of rope clings to but can slide along. The
// knot can't swallow the loop, so it gathers at the hoop's neck. Lengths are in rope diameters.
import ./beads
import ./polyline { Point }
import ./stretch { Run }

// The gap between the hoop's two ends. It leaves it to the knot to press them together.
const neck_width = 1.5

// About this much of the hoop ends up inside the knot, so it's made that much longer.
const buried = 3.0

// How firmly a bead clings. It's never so firmly that a strand or a post can't push it aside.
const grip = 0.004
const strongest_pull = 0.01

pub type Hoop {
  // A spot for each bead that clings to it.
  shape: List<Point>,
  // The bead that's now at the first of those.
  first: Int,
}

// Makes a hoop in the shape of a run of beads, with its two ends drawn together.
pub fn Hoop.along(points: [Point], run: Run) -> Hoop {
  (from, to) = (run.start, run.last())
  sketched = run.slice(points)
  links = F64(to - from)
  across = Point.of((points[to] - points[from]).xy(), 0.0)
  inward = across.normalize_or_zero() * (max(across.length() - neck_width, 0.0) / 2.0)

  // The ends move the most, and the middle not at all.
  pinched = List.filled_by(sketched.size, i => {
    sketched[i] + inward * (1.0 - 2.0 * F64(i) / links).powi(3)
  })

  neck = points[from].mix(points[to], 0.5)
  scale = (links * beads.spacing + buried) / polyline.length(pinched)
  shape = polyline.respace(pinched.map(point => neck + (point - neck) * scale), beads.spacing)
  Hoop { shape, first: (from + to + 1 - shape.size) / 2 }
}

fn Hoop.misfit(self, points: [Point], first: Int) -> F64 {
  var total = 0.0
  for k, spot in @shape {
    // Where the hoop reaches past an end of the rope, that end is the nearest that the rope gets.
    total += (spot - points[(first + k).clamp(0, points.size - 1)]).length_squared()
  }

  total
}

// Adds the hoop's pull to the pushes on the beads that are now on it.
pub fn Hoop.hold(edit self, points: [Point], tension: F64, edit pushes: [Point?]) {
  // The rope has slid along by less than a bead since the last tick.
  @first = [@first, @first - 1, @first + 1].min_by(first => @misfit(points, first))
    else panic("there are three")

  for bead in max(@first + 1, 1)..min(@first + @shape.size, points.size) - 1 {
    k = bead - @first
    offset = @shape[k] - points[bead]
    spring = offset * min(grip, strongest_pull / offset.length())

    // This cancels the tension in rope that has the hoop's own shape.
    bracing = (@shape[k] - @shape[k - 1].mix(@shape[k + 1], 0.5)) * tension
    pushes[bead] = (pushes[bead] else Point.zero()) + spring + bracing
  }
}
