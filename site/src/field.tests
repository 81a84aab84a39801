import math { pi }
import ./helpers { at, field_of, magnet }

test "a lone magnet's field is the one worked out by hand" {
  field = field_of([magnet(0, 0, :right)])

  // On the axis it's 1/3.64 - 1/4.36, and beside the magnet it's 0.72/(16 + 0.36²), backward.
  expect field.at(at(4.0, 0.0)).distance_to(at(0.045367, 0.0)) < 1e-6
  expect field.at(at(-4.0, 0.0)).distance_to(at(0.045367, 0.0)) < 1e-6
  expect field.at(at(0.0, 4.0)).distance_to(at(-0.044638, 0.0)) < 1e-6
}

test "the fields of two magnets add up" (first: Magnet, second: Magnet) {
  if first.spot == second.spot { return }
  point = at(3.5, -1.25)
  sum = field_of([first]).at(point) + field_of([second]).at(point)
  expect field_of([first, second]).at(point).distance_to(sum) < 1e-12
}

test "the order of the magnets makes no difference at all" (wanted: List<Magnet>) {
  magnets = Magnets.of(wanted)
  expect Field.of(magnets) == field_of(magnets.all.reversed())
}

test "a needle points away from a north pole, and rests where the field is too weak" {
  field = field_of([magnet(0, 0, :up)])
  expect (field.needle(at(0.0, -6.9)) else 0.0).is_near(-pi / 2.0, 1e-9)
  expect field.needle(at(0.0, -7.0)) is none
  expect field_of([]).needle(at(4.0, 0.0)) is none
}
