// Finds how far a color runs across a ply, and how that changes nearby, by tracing points.
import math { tau }
import ./cells { Ply }
import ./clay { Clay, FormId }
import ./space { Vector }
import ./weights { ColorId }

// It looks along the ply's normal, and no more than `limit` millimeters each way.
pub data Probe { clay: read Clay, form: FormId, color: ColorId, ply: Ply, limit: F64 }

// A straight line through one color, which goes this many millimeters each way from the point.
pub data Run { point: Vector, ahead: F64, behind: F64 }

pub fn Run.length(self) -> F64 { @ahead + @behind }

pub fn Probe.run_through(self, point: Vector) -> Run {
  Run { point, ahead: @reach(point, @ply.normal), behind: @reach(point, -@ply.normal) }
}

// Faces that part by less than this for each millimeter along them are parallel.
pub const slightest_slant = 1e-4

// They have to be so for this many of the run's lengths on every side. Any closer, and the crest of
// a curve could pass for flat.
const even_radius = 4.0

pub fn Probe.has_parallel_faces(self, run: Run) -> Bool {
  shift = even_radius * run.length()
  for bearing in 0..bearings {
    other = @run_beside(run, bearing, shift) else return false
    if (other.length() - run.length()).abs() >= slightest_slant * shift { return false }
  }

  true
}

// A corner is much thicker this many of the run's lengths away, and a skin isn't.
const corner_radius = 2.0

pub fn Probe.is_at_corner(self, run: Run) -> Bool {
  @longer_run_beside(run, corner_radius * run.length()) is not none
}

// Each step sideways is this share of the run's length, so that it stays in the same layer.
const sidestep = 0.125

// Steps sideways for as long as that makes the run much longer.
pub fn Probe.fullest_run_near(self, start: Run) -> Run {
  var run = start
  while run.length() < @limit {
    run = @longer_run_beside(run, sidestep * run.length()) else break
  }

  run
}

// A layer's two faces lie alongside each other. So if a run lengthens by more than this for each
// millimeter that it's moved sideways, it has only clipped a corner or grazed a curve.
const steepest_taper = 0.1

fn Probe.longer_run_beside(self, run: Run, shift: F64) -> Run? {
  for bearing in 0..bearings {
    other = @run_beside(run, bearing, shift) else continue
    if other.length() > run.length() + steepest_taper * shift { return other }
  }

  none
}

// A run is compared with its neighbors in this many directions, evenly spaced around it.
const bearings = 8

// The run that's `shift` millimeters away on one of those bearings, if the color goes that far.
fn Probe.run_beside(self, run: Run, bearing: Int, shift: F64) -> Run? {
  middle = @moved(run.point, @ply.normal, (run.ahead - run.behind) / 2.0)
  across = @ply.normal.unit_perpendicular() else panic("a ply's normal has a direction")
  along = across.cross(@ply.normal)
  angle = tau * F64(bearing) / F64(bearings)
  beside = @moved(middle, across.scale(angle.cos()) + along.scale(angle.sin()), shift)
  if @has_color_at(beside) { @run_through(beside) } else { none }
}

// The first stride is this share of the ply's thickness, so that it can't jump over a neighbor like
// it. Strides then grow, so that a thick run is crossed quickly.
const first_stride = 0.25
const stride_growth = 1.3

// The limit is divided by these for the longest that a stride grows, so that it still meets other
// colors, and for the shortest, so that a ply of almost no thickness is soon left behind.
const fewest_strides = 8.0
const most_strides = 1e4

// Halving the last stride this often places a face far more closely than `slightest_slant` needs.
const halvings = 32

// How far the color goes in one direction, up to the limit.
fn Probe.reach(self, point: Vector, direction: Vector) -> F64 {
  var inside = 0.0, stride = max(first_stride * min(@ply.thickness, @limit), @limit / most_strides)
  while inside < @limit {
    if not @has_color_at(@moved(point, direction, inside + stride)) {
      for _ in 0..halvings {
        stride /= 2.0
        if @has_color_at(@moved(point, direction, inside + stride)) { inside += stride }
      }

      return inside
    }

    inside += stride
    stride = min(stride * stride_growth, @limit / fewest_strides)
  }

  @limit
}

fn Probe.moved(self, point: Vector, direction: Vector, millimeters: F64) -> Vector {
  point + direction.over(@clay.size(@form)).scale(2.0 * millimeters)
}

fn Probe.has_color_at(self, point: Vector) -> Bool {
  @clay.shape(@form).outline.contains(point) and @clay.trace(@form, point).color == @color
}
