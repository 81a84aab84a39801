// What's under the pointer, and what dragging it does.
import ./grid { Heading }
import ./magnets { Magnet }
import ./probes { Name }
import ./round { Bench }
import ./sight { Sight }
import ./vector { Vector }
import ./world { Side }

// The selected magnet has a knob for turning it, this far beyond its middle.
pub const knob_distance = 0.82

const knob_reach = 0.34
const magnet_reach = 0.55

// This takes in a tag that's drawn beside its probe.
const probe_reach = 0.72

// An offset is from the pointer to the piece's middle, so that a piece doesn't jump when it's held.
pub type Grip =
  | magnet(index: Int, offset: Vector)
  | knob(index: Int)
  | probe(name: Name, offset: Vector)
  | sky
  | ground

pub fn grip_at(
  bench: Bench,
  selected_magnet: Int,
  sight: Sight,
  side: Side,
  point: Vector,
) -> Grip {
  // A probe that can't be seen can't be picked up.
  claim if result is :probe(name, _) {
    any it in sight.shown { it.observation.probe()?.name == name }
  }

  claim if result is :probe(name, _) { bench.sources.get(name) is not none }

  var near = List<(F64, Grip)>()
  for probe in bench.sources.probes {
    invariant every it in near { is_within_sight(it.1, bench, sight) }

    if not sight.can_press(probe.name) { continue }
    distance = probe.at.distance_to(point)
    if distance < probe_reach { near.push((distance, :probe(probe.name, probe.at - point))) }
  }

  if side == :yours {
    for index, magnet in bench.guess.all {
      invariant every it in near { is_within_sight(it.1, bench, sight) }

      offset = magnet.spot.position() - point
      if offset.length() < magnet_reach { near.push((offset.length(), :magnet(index, offset))) }
    }

    to_knob = knob_of(bench.guess.all[selected_magnet]).distance_to(point)
    if to_knob < knob_reach { near.push((to_knob, :knob(selected_magnet))) }
  }

  if near.min_by(it => it.0) is some((_, nearest)) { return nearest }
  if world.is_underground(point) { :ground } else { :sky }
}

spec fn is_within_sight(grip: Grip, bench: Bench, sight: Sight) -> Bool {
  :probe(name, _) = grip else return true
  bench.sources.get(name) is not none and sight.can_press(name)
}

fn knob_of(magnet: Magnet) -> Vector {
  magnet.spot.position() + Vector.polar(magnet.heading.angle(), knob_distance)
}

pub fn Grip.drag(self, edit bench: Bench, point: Vector) {
  // Only the knob turns a magnet, and only a hold on the magnet itself moves it.
  claim bench.guess.all.size == old bench.guess.all.size
  claim every i, was in old bench.guess.all {
    (bench.guess.all[i].heading == was.heading or (self is :knob(held) and held == i))
      and (bench.guess.all[i].spot == was.spot or (self is :magnet(held, _) and held == i))
  }

  match self {
    :magnet(index, offset) => bench.guess.move_near(index, point + offset)
    :knob(index) => {
      bench.guess.face(index, Heading.nearest(point - bench.guess.all[index].spot.position()))
    }
    :probe(name, offset) => bench.sources.move(name, point + offset)
    :sky | :ground => return
  }
}

pub fn Grip.is_on_piece(self) -> Bool { self is not (:sky | :ground) }
