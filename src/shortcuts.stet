// Quick tests by which the search passes over a pairing without stacking it. They only save time,
// and must never change a stack: each may let a hopeless pairing through, but mustn't rule out one
// that would have become a leader. That isn't proved. planner.tests compares the search with one
// that uses none of them.
part of planner

// Whether these two patterns could hold as many as the best interlocked stack so far. The first
// layer can't carry more than its ratings add up to.
fn Leaders.has_room_for(self, room: Room, first: Pattern, second: Pattern) -> Bool {
  best = @interlocked else return true

  // If that holds all that are allowed, a taller stack would lose to it.
  layers = if room.cartons() == best.merit.count { best.top_level + 1 } else { room.layers }
  by_height = (layers + 1) / 2 * first.bases.size + layers / 2 * second.bases.size
  by_strength = first.bases.size + first.bases.size * room.carton.max_load / room.carton.weight
  min(by_height, by_strength) >= best.merit.count
}

// Whether its stack could hold as many as a leader that it might replace. This goes down the layers
// once, where stacking and topping up go down them for each height and each place that they try.
fn Leaders.may_lose_to(self, room: Room, pairing: Pairing) -> Bool {
  rival = if is_sure_to_be_loose(room, pairing) {
    @fullest?.merit.count
  } else {
    @interlocked?.merit.count
  }

  pairing.can_stand(pairing.layers_filled_by(rival else 0), room.pallet)
}

// Whether the stack will be loose, however high it goes. Under a third of each layer crosses a
// seam, so with three complete layers, no partial top can bring that up to half.
fn is_sure_to_be_loose(room: Room, pairing: Pairing) -> Bool {
  levels: [Size; 2] = [1, 2]
  levels.all(level => {
    3 * pairing.count_crossing(level, pairing.all_places(level)) < pairing.layer_size(level)
  })
    and most_layers(room, pairing) >= 3
    and pairing.can_stand(3, room.pallet)
}
