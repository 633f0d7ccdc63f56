// Why a sound candidate's layers keep the rules, whatever order their cartons are placed in.
part of candidate

proof fn is_stable_in_any_order(entry: Candidate, room: Room, layers: [Layer]) {
  require entry.is_sound(room)
  require load.is_reordering(layers, entry.pairing.stacked(entry.top_level, entry.top))
  claim is_stable(layers, room.carton, room.pallet)
  claim every layer in layers { layer.size > 0 }
  claim layers.sum(layer => layer.size) == entry.merit.count

  stacked = entry.pairing.stacked(entry.top_level, entry.top)
  stacked_is_stable(entry, room)
  stack.stable_in_any_order(layers, stacked, room.carton, room.pallet)

  count_by_layers(entry.pairing, layers[..entry.top_level])
}

proof fn stacked_is_stable(entry: Candidate, room: Room) {
  require entry.is_sound(room)
  claim is_stable(entry.pairing.stacked(entry.top_level, entry.top), room.carton, room.pallet)

  stacked = entry.pairing.stacked(entry.top_level, entry.top)
  shape_of_stacked(entry.pairing, entry.top_level, entry.top)
  prove is_layer_of(stacked[entry.top_level], room.carton, room.pallet)
  prove every base in stacked[0] { rests_on_deck(base, room.pallet) }
  prove every level in 1..stacked.size {
    every at in 0..stacked[level].size {
      stack.rests_on(stacked[level][at], stacked[level - 1], room.pallet)
    }
  } by {
    prove entry.pairing.supports(
      level,
      if level == entry.top_level { entry.top[at] } else { at },
      room.pallet,
    )
  }
}

proof fn count_by_layers(pairing: Pairing, layers: [Layer]) {
  require every level, layer in layers { layer.size == pairing.layer(level).size }
  claim layers.sum(layer => layer.size) == pairing.cartons_in(layers.size)

  if layers.size > 0 { count_by_layers(pairing, layers[..layers.size - 1]) }
}
