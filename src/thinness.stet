// Says whether a point lies in a thin layer, and how thick that is. A layer is a run of one color.
//
// A short run isn't enough, since even the boldest pattern has those at its corners, where a knife
// grazes a curve and at a roll's feathered ends. `measure` lists the three things that do count.
import ./cells { Ply }
import ./clay { Clay, FormId }
import ./probe { Probe, Run, slightest_slant }
import ./sizes { is_workable }
import ./space { Vector }

// A layer that's exactly at the limit isn't below it, whichever way the arithmetic has rounded.
pub fn is_below(thickness: F64, limit: F64) -> Bool {
  claim if is_workable(limit) and thickness < 0.99999 * limit { result }

  thickness < limit * (1.0 - rounding_in_a_measure)
}

// This share of the limit is more than rounding can move a measured thickness.
const rounding_in_a_measure = 1e-6

// The thickness of the layer at a point, or the limit if it isn't below that.
//
// The plies say which ways across a layer are worth measuring, and each way is measured once, for
// its thinnest ply. A thick ply counts too near one of its faces, since a knife may have left no
// more of it than that.
pub fn thickness_at(clay: Clay, form: FormId, point: Vector, limit: F64) -> F64 {
  require is_workable(limit)
  claim result <= limit

  plies = clay.plies_at(form, point)
  var suspects = plies.filter(ply => ply.distance_to_face() < limit)
  while suspects.min_by(ply => ply.thickness) is some(found) {
    ply = copy found
    color = clay.trace(form, point).color
    measured = measure(Probe { clay, form, color, ply, limit }, point, plies)
    if measured is some(thickness) and is_below(thickness, limit) { return thickness }
    suspects.retain(other => not is_same_way(other.normal, ply.normal))
  }

  limit
}

// The thickness of the layer across the probe's ply, or none if there's no thin one. The first of
// these that's found gives the answer:
//
// 1. An even skin, whose faces are parallel. It's first because its run is just its thickness,
//    while the other two rely on a ply's, which is only an estimate in curved clay.
// 2. A twisted skin, which a cut or a seam has left of a twisted ply. It's before the ply itself,
//    which takes no account of that cut, and so is thicker than the clay that's there.
// 3. A thin ply, which may curve or taper as it likes, since the steps have pressed it thin.
fn measure(probe: Probe, point: Vector, plies: [Ply]) -> F64? {
  run = probe.run_through(point)
  if run.length() >= probe.limit { return none }
  even_skin(probe, run, plies)
    else twisted_skin(probe, point, plies)
    else thin_ply(probe, run, plies)
}

// A roll's feathered end can be pressed so flat that it passes for even, so that's ruled out first.
fn even_skin(probe: Probe, run: Run, plies: [Ply]) -> F64? {
  if plies.any(other => is_feathered_end(other, probe.ply)) { return none }
  if probe.has_parallel_faces(run) { run.length() } else { none }
}

// The skin is the overlap of a ply from before the twist and one from after, and is measured as a
// ply of its own. Two faces may also be parallel at the corner of a bold patch, so that's ruled
// out.
fn twisted_skin(probe: Probe, point: Vector, plies: [Ply]) -> F64? {
  across_skin = Probe { ..probe, ply: try cells.thinnest_overlap(plies) }
  run = across_skin.run_through(point)
  if across_skin.is_at_corner(run) { return none }
  thickness = try thin_ply(across_skin, run, plies)
  if is_below(thickness, probe.limit) { thickness } else { none }
}

// The plies beside it may be the same color, so the color is measured too, where it's at its
// fullest. That can't be done where the layer comes to an end.
fn thin_ply(probe: Probe, run: Run, plies: [Ply]) -> F64? {
  if not is_below(probe.ply.thickness, probe.limit) { return none }
  if plies.any(other => is_cut_off(run, probe.ply, other)) { return none }
  full_thickness(probe.fullest_run_near(run), probe.ply)
}

// A layer is no thinner than its ply, and a roll's taper doesn't count as thinning.
fn full_thickness(run: Run, ply: Ply) -> F64 { max(ply.thickness, run.length() * ply.taper) }

// This is the cosine of 8 degrees. Runs that close in direction are within 1% of each other in
// length, so they cross a layer the same way.
const same_way_cosine = 0.99

fn is_same_way(a: Vector, b: Vector) -> Bool { a.dot(b).abs() >= same_way_cosine }

// A roll's end is feathered once it has tapered to under half of its thickness.
const feathered_taper = 2.0

// Whether the other ply is such an end, and lies along this one.
fn is_feathered_end(other: Ply, ply: Ply) -> Bool {
  other.taper > feathered_taper and is_same_way(other.exact_normal, ply.normal)
}

// A ply that's this many times as thick as a layer holds it, and isn't another layer like it.
const holder_ratio = 2.0

// A run that stops within a tenth of the layer's thickness of a face has met it, since it may
// curve.
const margins_in_thickness = 10.0

// Whether the run comes to a face of a much thicker ply that lies at a slant to its own. That's
// where the layer ends, at the surface, a cut or a seam, and it may be feathered there.
fn is_cut_off(run: Run, ply: Ply, other: Ply) -> Bool {
  thickness = full_thickness(run, ply)
  is_parallel = other.normal.cross(ply.normal).length() < slightest_slant
  if is_parallel or other.thickness < holder_ratio * thickness { return false }

  margin = thickness / margins_in_thickness
  [run.ahead + margin, -run.behind - margin].any(end => {
    not 0.0 < other.depth + end * other.normal.dot(ply.normal) < other.thickness
  })
}
