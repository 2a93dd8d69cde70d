import json
import ./farm_map { FarmMap }

const two_paddocks: Str = `
  {"places": [{"name": "Top", "kind": "paddock"}, {"name": "Flat", "kind": "paddock"}],
   "gates": [{"kind": "plain", "name": "gate", "between": ["Top", "Flat"]}],
   "groups": ["cows"]}
  `

fn can_restore(positions: [Position], seen_in: Size?, range: [Bool]) -> Bool {
  stamp = Stamp { at: Moment.epoch(), by: "Ann" }
  State.restored(
    Chart(json.decode<FarmMap>(two_paddocks)),
    positions.map(position => GateState { position }),
    [GroupState { seen: seen_in.map(place => Sighting { place, stamp }), range }],
  ) is not none
}

test "a saved state is used only if reports could have led to it" {
  expect can_restore([:closed], 0, [true, false]) and can_restore([:open], 0, [true, true])
  expect can_restore([:closed], none, [true, true])

  expect not can_restore([each(Position.open, Position.unknown)], 0, [true, false])
  expect not can_restore([:closed], each<Size?>(1, none), [true, false])
  expect not can_restore([:left_open], 0, [true, true])
  expect not can_restore([], 0, [true, true]) and not can_restore([:closed], 0, [true])
}
