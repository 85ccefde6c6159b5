// Gives each history that begins its place in the round of fair turns.
import ./sample { Descriptor }

// An input's place in the round, which it keeps if its descriptor changes. Another may then be
// opened on the old one, and gets a lower rank. Were it higher, a stream of those could each come
// next, and hold up the round for ever.
pub data Place { descriptor: Descriptor, rank: Int = 0 }

pub Place is Ordered

// The places for the histories that begin on these descriptors. `held` has those of the histories
// that go on, and `vacated` those of the ones that have just ended, by their last descriptor.
pub fn hand_out(
  begun: [Descriptor],
  held: [Place],
  vacated: Map<Descriptor, Place>,
) -> List<Place> {
  proved require begun.all_distinct(descriptor => descriptor), are_free(vacated, held)
  claim result.size == begun.size

  // No two histories share a place.
  claim result.all_distinct(place => place) and every place in result { not held.has(place) }

  taken = Set.of(held + vacated.values())
  begun.map(descriptor => vacated.get(descriptor) else free_place(descriptor, taken))
}

// Whether the places are all different, and none of them is held.
pub spec fn are_free(places: Map<Descriptor, Place>, held: [Place]) -> Bool {
  every descriptor, place in places {
    not held.has(place)
      and every other, other_place in places { other == descriptor or other_place != place }
  }
}

fn free_place(descriptor: Descriptor, taken: Set<Place>) -> Place {
  claim result.descriptor == descriptor and not taken.has(result)

  var place = Place { descriptor }
  while taken.has(place) { place.rank -= 1 }
  place
}
