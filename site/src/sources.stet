// All that a visitor is observing with: the probes in the sky, and the storm. Both planets get the
// same ones.
import json { Json }
import ./probes { Kind, Name, Probe, within_sky }
import ./vector { Vector }

// What an observation is made with.
pub type Source = probe(Probe) | storm

pub fn Source.title(self) -> Text {
  if self is :probe(probe) { probe.name.title() } else { "Storm" }
}

pub type Sources {
  // They're in order of age, with the oldest first.
  pub readonly probes: List<Probe>,
  // While the storm is on, this many of the probes were there before it.
  pub readonly older_than_storm: Int? = none,
}
  claim if @older_than_storm is some(older) { 0 <= older <= @probes.size }
  // No name is used twice, so no more are out than the supply has.
  // allow(slow-guard): there are only 13 names.
  claim every later in 0..@probes.size {
    every earlier in 0..later { @probes[earlier].name != @probes[later].name }
  }

// The probes are stored under an older name.
pub Sources is Json { probes as "all" }

pub fn Sources.new() -> Sources { Sources { probes: [] } }

pub fn Sources.get(self, name: Name) -> Probe? { @probes.first_where(probe => probe.name == name) }

pub fn Sources.has_storm(self) -> Bool { @older_than_storm is not none }

// Every probe, and the storm if it's on, with the oldest first.
pub fn Sources.oldest_first(self) -> List<Source> {
  claim result.size == @probes.size + if @has_storm() { 1 } else { 0 }
  claim every i, source in result { (source is :storm) == (@older_than_storm == i) }
  claim every i, probe in @probes {
    is_after_storm = @older_than_storm is some(older) and older <= i
    identical(result[if is_after_storm { i + 1 } else { i }], Source.probe(probe))
  }

  var all = @probes.map(probe => Source.probe(probe))
  if @older_than_storm is some(older) { all.insert(older, :storm) }
  all
}

pub fn Sources.switch_storm(edit self) {
  // A storm that's turned on is newer than every probe, and takes the place of none.
  claim identical(@probes, old @probes)
  claim @older_than_storm == if old @has_storm() { none } else { some(@probes.size) }

  @older_than_storm = if @has_storm() { none } else { @probes.size }
}

pub fn Sources.left(self, kind: Kind) -> Int {
  kind.supply - @probes.count(probe => probe.name.kind == kind)
}

// When the supply has run out, this picks up the oldest probe of that kind and uses it again.
pub fn Sources.place(edit self, kind: Kind, point: Vector) -> Name {
  // It goes last, as the newest, and the others keep their order. That order settles a tie.
  claim result.kind == kind
  claim identical(
    @probes,
    (old @probes).filter(probe => probe.name != result)
      + [Probe { name: result, at: within_sky(point) }],
  )

  // The storm is never picked up to make room, and keeps its place among the others.
  claim @older_than_storm == older_than_storm_without(old self, result)

  name = @next_name(kind)
  @remove(name)
  @probes.push(Probe { name, at: within_sky(point) })
  name
}

fn Sources.next_name(self, kind: Kind) -> Name {
  for number in 0..kind.supply {
    if @get(Name { kind, number }) is none { return Name { kind, number } }
  }

  oldest = @probes.first_where(probe => probe.name.kind == kind)
  oldest?.name else panic("every name is in use, so there's an oldest")
}

pub fn Sources.move(edit self, name: Name, point: Vector) {
  // Moving a probe doesn't make it any newer, or disturb another.
  claim @probes.size == old @probes.size and @older_than_storm == old @older_than_storm
  claim every i, was in old @probes {
    identical(
      @probes[i],
      if was.name == name { Probe { name, at: within_sky(point) } } else { was },
    )
  }

  index = @probes.find_where(probe => probe.name == name) else return
  @probes[index].at = within_sky(point)
}

pub fn Sources.remove(edit self, name: Name) {
  claim identical(@probes, (old @probes).filter(probe => probe.name != name))
  claim @older_than_storm == older_than_storm_without(old self, name)

  index = @probes.find_where(probe => probe.name == name) else return
  _ = @probes.remove(index)
  if @older_than_storm is some(older) and index < older { @older_than_storm = older - 1 }
}

spec fn older_than_storm_without(sources: Sources, name: Name) -> Int? {
  older = try sources.older_than_storm
  sources.probes[..older].count(probe => probe.name != name)
}

// Whichever of these points is furthest from every probe.
pub fn Sources.most_open(self, points: [Vector]) -> Vector? {
  points.max_by(point => @probes.map(probe => probe.at.distance_to(point)).min() else 0.0)
}
