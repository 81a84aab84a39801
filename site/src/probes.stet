// The puffs and compasses that a visitor has put in the sky, and the storm. Both planets get the
// same ones.
import json { Json }
import ./vector { Vector }
import ./world

pub table Kind | title: Str | supply: Int {
  puff         | "Puff"     | 8
  compass      | "Compass"  | 5
}

// Puffs are numbered and compasses are lettered, so that a tag by itself says which one is meant.
pub data Name { kind: Kind, number: Int } where 0 <= number < kind.supply

pub fn Name.tag(self) -> Text {
  match @kind {
    :puff => "{@number + 1}"
    :compass => "{Char(u8('A') + u8(@number))}"
  }
}

pub fn Name.title(self) -> Text { "{@kind.title} {@tag()}" }

pub data Probe { name: Name, at: Vector }

// What an observation is made with.
pub type Source = probe(Probe) | storm

pub fn Source.title(self) -> Text {
  if self is :probe(probe) { probe.name.title() } else { "Storm" }
}

// They're in order of age, with the oldest first.
pub type Probes {
  pub readonly all: List<Probe>,
  // While the storm is on, this many of the probes were there before it.
  pub readonly older_than_storm: Int? = none,
}
  claim if @older_than_storm is some(older) { 0 <= older <= @all.size }
  // No name is used twice, so no more are out than the supply has.
  // allow(slow-guard): there are only 13 names.
  claim every later in 0..@all.size {
    every earlier in 0..later { @all[earlier].name != @all[later].name }
  }

pub Probes is Json

pub fn Probes.new() -> Probes { Probes { all: [] } }

pub fn Probes.get(self, name: Name) -> Probe? { @all.first_where(probe => probe.name == name) }

pub fn Probes.has_storm(self) -> Bool { @older_than_storm is not none }

// Every probe, and the storm if it's on, with the oldest first.
pub fn Probes.sources(self) -> List<Source> {
  claim result.size == @all.size + if @has_storm() { 1 } else { 0 }
  claim every i, source in result { (source is :storm) == (@older_than_storm == i) }
  claim every i, probe in @all {
    is_after_storm = @older_than_storm is some(older) and older <= i
    identical(result[if is_after_storm { i + 1 } else { i }], Source.probe(probe))
  }

  var sources = @all.map(probe => Source.probe(probe))
  if @older_than_storm is some(older) { sources.insert(older, :storm) }
  sources
}

pub fn Probes.switch_storm(edit self) {
  // A storm that's turned on is newer than every probe, and takes the place of none.
  claim identical(@all, old @all)
  claim @older_than_storm == if old @has_storm() { none } else { some(@all.size) }

  @older_than_storm = if @has_storm() { none } else { @all.size }
}

pub fn Probes.left(self, kind: Kind) -> Int {
  kind.supply - @all.count(probe => probe.name.kind == kind)
}

// When the supply has run out, this picks up the oldest probe of that kind and uses it again.
pub fn Probes.place(edit self, kind: Kind, point: Vector) -> Name {
  // It goes last, as the newest, and the others keep their order. That order settles a tie.
  claim result.kind == kind
  claim identical(
    @all,
    (old @all).filter(probe => probe.name != result)
      + [Probe { name: result, at: within_sky(point) }],
  )

  // The storm is never picked up to make room, and keeps its place among the others.
  claim @older_than_storm == older_than_storm_without(old self, result)

  name = @next_name(kind)
  @remove(name)
  @all.push(Probe { name, at: within_sky(point) })
  name
}

fn Probes.next_name(self, kind: Kind) -> Name {
  for number in 0..kind.supply {
    if @get(Name { kind, number }) is none { return Name { kind, number } }
  }

  oldest = @all.first_where(probe => probe.name.kind == kind)
  oldest?.name else panic("every name is in use, so there's an oldest")
}

pub fn Probes.move(edit self, name: Name, point: Vector) {
  // Moving a probe doesn't make it any newer, or disturb another.
  claim @all.size == old @all.size and @older_than_storm == old @older_than_storm
  claim every i, was in old @all {
    identical(@all[i], if was.name == name { Probe { name, at: within_sky(point) } } else { was })
  }

  index = @all.find_where(probe => probe.name == name) else return
  @all[index].at = within_sky(point)
}

pub fn Probes.remove(edit self, name: Name) {
  claim every probe in @all { probe.name != name }
  claim identical(@all, (old @all).filter(probe => probe.name != name))
  claim @older_than_storm == older_than_storm_without(old self, name)

  index = @all.find_where(probe => probe.name == name) else return
  _ = @all.remove(index)
  if @older_than_storm is some(older) and index < older { @older_than_storm = older - 1 }
}

spec fn older_than_storm_without(probes: Probes, name: Name) -> Int? {
  older = try probes.older_than_storm
  probes.all[..older].count(probe => probe.name != name)
}

// A probe keeps this far from the ground and from the edge, so that all of it can be seen.
const margin = 0.4

fn within_sky(point: Vector) -> Vector {
  lowest = world.planet_radius + margin
  if point.length() < lowest { return Vector.polar(point.angle(), lowest) }

  reach = world.sky_reach - margin
  Vector { x: point.x.clamp(-reach, reach), y: point.y.clamp(-reach, reach) }
}

// Some points round the planet, for placing a probe without a pointer.
pub const orbit: List<Vector> = List.filled_by(24, i => Vector.polar(F64(i * 15).to_radians(), 4.2))

// Whichever of these points is furthest from every probe.
pub fn Probes.most_open(self, points: [Vector]) -> Vector? {
  points.max_by(point => @all.map(probe => probe.at.distance_to(point)).min() else 0.0)
}
