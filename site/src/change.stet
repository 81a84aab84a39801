// Every way in which a visitor can change the bench, apart from going back to an earlier one.
import ./grip { Grip }
import ./probes { Kind, Name }
import ./round { Bench }
import ./vector { Vector }

pub type Change =
  | drag(grip: Grip, to: Vector)
  | turn_magnet(index: Int, eighths: Int)
  | hop_magnet(index: Int, across: Int, down: Int)
  | place_probe(kind: Kind, at: Vector)
  | move_probe(name: Name, to: Vector)
  | remove_probe(Name)
  | switch_storm

pub fn Change.apply(self, edit bench: Bench) {
  claim bench.guess.all.size == old bench.guess.all.size

  // Only the switch turns the storm on or off, and only the eraser takes a probe away.
  claim self == :switch_storm or bench.sources.has_storm() == old bench.sources.has_storm()
  claim every it in old bench.sources.probes {
    self == :remove_probe(it.name) or bench.sources.get(it.name) is not none
  }

  match self {
    :drag(grip, to) => grip.drag(edit bench, to)
    :turn_magnet(index, eighths) => bench.guess.turn(index, eighths)
    :hop_magnet(index, across, down) => bench.guess.hop(index, across, down)
    :place_probe(kind, at) => _ = bench.sources.place(kind, at)
    :move_probe(name, to) => bench.sources.move(name, to)
    :remove_probe(name) => bench.sources.remove(name)
    :switch_storm => bench.sources.switch_storm()
  }
}
