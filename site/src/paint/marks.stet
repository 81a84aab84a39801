// What one planet shows, and where. The painters draw these marks, and the layout keeps the labels
// off their patches. So this is the one place to move a mark, or to change its size.
import ../comparison { Observation }
import ../field_map { FieldMap }
import ../probes { Name, Probe }
import ../reading { Reading }
import ../sight { Sight, Sighting }
import ../storm { Curtain }
import ../trace { Trace, Way }
import ../vector { Vector }
import ../world { Side, planet_radius }
import ./patch { Patch }
import ./skyline

// A compass reaches this far from its middle, rim and all. A puff is given as much room.
pub const body_radius = 0.42
pub const dial_rim = 0.04
pub const dial_radius = body_radius - dial_rim / 2.0

pub fn body_of(probe: Probe) -> Patch { Patch { middle: probe.at, padding: body_radius } }

// One of a puff's two streams.
pub data Stream { puff: Name, way: Way, trace: Trace }

// A stream that leaves the picture ends at an arrow, whose middle is this far back from the edge.
pub const exit_arrow_setback = 0.32
const exit_arrow_reach = 0.24

pub fn Stream.exit_arrow(self) -> Patch? {
  if @trace.ending != :escaped { return none }
  middle = @trace.end() - Vector.polar(@trace.last_heading(), exit_arrow_setback)
  Patch { middle, padding: exit_arrow_reach }
}

// This circle takes in an aurora's rays, and the glow round its foot.
const aurora_lift = 0.35
const aurora_reach = 0.8

pub fn Stream.aurora(self) -> Patch? {
  if @trace.ending != :landed { return none }
  Patch { middle: @trace.end().with_length(planet_radius + aurora_lift), padding: aurora_reach }
}

// On your planet, a small arrow stands on a compass's rim where the mystery planet's needle points.
pub data RimArrow { compass: Vector, angle: F64 }

pub const rim_arrow_length = 0.26
const rim_arrow_reach = 0.18

pub fn RimArrow.foot(self) -> Vector { @compass + Vector.polar(@angle, body_radius) }

// The arrow's tip just touches the edge of this circle.
pub fn RimArrow.patch(self) -> Patch {
  middle = @compass + Vector.polar(@angle, body_radius + (rim_arrow_length - rim_arrow_reach))
  Patch { middle, padding: rim_arrow_reach }
}

// What has found the field too weak. A field line comes to its cross from the point `before`.
pub type Cause = compass | curtain | stream(Stream) | field_line(before: Vector)

// An outline's cross is the mystery planet's, as it's shown on yours.
pub data Cross { at: Vector, cause: Cause, is_outline: Bool = false }

// The stream that ends here, unless it's only an outline.
pub fn Cross.own_stream(self) -> Stream? {
  if @cause is :stream(stream) and not @is_outline { stream } else { none }
}

// A field line's cross is smaller than the others, and has no rim.
pub const line_cross_radius = 0.13
pub const cross_radius = 0.17
pub const cross_rim = 0.035
const cross_reach = cross_radius + 0.02

pub fn Cross.patch(self) -> Patch {
  Patch {
    middle: @at,
    padding: if @cause is :field_line(_) { line_cross_radius } else { cross_reach },
  }
}

// The marker's ring is the widest of those round a probe.
pub data Ring { center: Vector, radius: F64 }

pub const ring_width = 0.07
const ring_overhang = 0.04

fn Ring.round(it: Observation) -> Ring {
  Ring {
    center: it.marked_point(),
    radius: if it.probe()?.name.kind == :compass { 0.72 } else { 0.45 },
  }
}

pub fn Ring.patch(self) -> Patch { Patch { middle: @center, padding: @radius + ring_overhang } }

// The marks of one observation. The storm has no probe.
pub data Figure {
  probe: Probe?,
  // This is where the marker's ring goes, if this one is marked.
  ring: Ring,
  needle: F64? = none,
  rim_arrow: RimArrow? = none,
  streams: List<Stream> = [],
  // On your planet, these are the mystery planet's streams.
  outlines: List<Stream> = [],
  crosses: List<Cross> = [],
}

fn Figure.of(sighting: Sighting, side: Side) -> Figure {
  it = sighting.observation
  var figure = Figure { probe: it.probe(), ring: Ring.round(it) }
  if sighting.extent == :dot_only { return figure }

  if side == :yours {
    figure.outlines = streams_of(it, :mystery)
    figure.crosses =
      dead_ends(it.real, figure.outlines).map(own => Cross { ..own, is_outline: true })
  }

  figure.streams = streams_of(it, side)
  figure.crosses += dead_ends(it.reading_on(side), figure.streams)
  if it.reading_on(side) is :needle(needle) and it.source is :probe(compass) {
    figure.needle = needle
    if needle is none {
      figure.crosses.push(Cross { at: compass.at, cause: :compass })
    }

    if side == :yours and it.real is :needle(some(angle)) {
      figure.rim_arrow = RimArrow { compass: compass.at, angle }
    }
  }

  figure
}

fn streams_of(it: Observation, side: Side) -> List<Stream> {
  :streams(along, against) = it.reading_on(side) else return []
  puff = it.probe()?.name else panic("only a puff has streams")
  [Stream { puff, way: :along, trace: along }, Stream { puff, way: :against, trace: against }]
}

fn dead_ends(reading: Reading, streams: [Stream]) -> List<Cross> {
  if reading is :curtain(curtain) {
    return curtain.crosses().map(at => Cross { at, cause: :curtain })
  }

  streams
    .filter(it => it.trace.ending == :faded)
    .map(it => Cross { at: it.trace.end(), cause: :stream(it) })
}

pub fn Figure.arrows(self) -> List<Patch> {
  if @rim_arrow is some(arrow) {
    [arrow.patch()]
  } else {
    @streams.filter_map(it => it.exit_arrow())
  }
}

// The mismatch marker, which has no probe while it's on the storm.
pub data Marker {
  probe: Probe?,
  ring: Ring,
  fits: Bool,
  gap: Gap?,
  // These are the tops of the storm's curtains, at the place that's marked.
  tops: List<Patch>,
}

fn Marker.of(sighting: Sighting, side: Side) -> Marker {
  worst = sighting.observation
  Marker {
    probe: worst.probe(),
    ring: Ring.round(worst),
    fits: worst.fits(),
    gap: if side == :yours and sighting.extent == :in_full { gap_of(worst) } else { none },
    tops: tops_of(worst, side),
  }
}

// An arc under the ground runs from your worst aurora to where it should be.
pub data Gap { from: Vector, to: Vector }

fn gap_of(worst: Observation) -> Gap? {
  (_, real, yours) = try worst.worse_stream()
  if worst.fits() or real.ending != :landed or yours.ending != :landed { return none }
  Gap { from: yours.end(), to: real.end() }
}

const curtain_top_reach = 0.1

fn tops_of(worst: Observation, side: Side) -> List<Patch> {
  (:curtain(real), :curtain(yours)) = (worst.real, worst.yours) else return []
  place = real.most_different(yours)
  var shown: List<Curtain> = [real]
  if side == :yours { shown.push(yours) }
  shown.map(it => Patch { middle: skyline.top_at(it, place), padding: curtain_top_reach })
}

pub data Marks {
  figures: List<Figure>,
  curtain: Curtain?,
  // On your planet, this is the mystery planet's curtain.
  curtain_outline: Curtain?,
  // These are the figures' and the field lines', from the back to the front.
  crosses: List<Cross>,
  marker: Marker?,
}

// `map` is this planet's whole field, which there's none of until the reveal.
pub fn Marks.of(side: Side, sight: Sight, map: FieldMap?) -> Marks {
  figures = sight.shown.map(it => Figure.of(it, side))
  marker = sight.worst.map(it => Marker.of(it, side))

  // A stream's own cross goes in front, so that an outline's never dims it.
  crosses = ((map.map(line_crosses) else []) + figures.flat_map(it => it.crosses)).sorted_by(
    it => it.own_stream() is not none
  )

  curtain_outline = if side == :yours { sight.curtain_on(:mystery) } else { none }
  Marks { figures, curtain: sight.curtain_on(side), curtain_outline, crosses, marker }
}

fn line_crosses(map: FieldMap) -> List<Cross> {
  var crosses = List<Cross>()
  for line in map.lines {
    for half in [line.against, line.along] {
      if half.ending != :faded { continue }
      before = half.points[max(half.points.size - 2, 0)]
      crosses.push(Cross { at: half.end(), cause: :field_line(before) })
    }
  }

  crosses
}
