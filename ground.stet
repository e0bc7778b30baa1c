// Where the bulbs lie, so that lifting a few of them doesn't mean going through them all.

part proofs/ground

import sorted { SortedMap }
import ./bulb { Bulb, BulbId }
import ./lifting
import ./spot { Area }
import ./rules/lift_rules
import ./rules/record_rules

// A bulb's x, y and number.
type Place = (Int, Int, BulbId)

// Only lifting files bulbs, so days, planting and loading don't pay for it. A new Ground has filed
// none, so it's right for any garden.
pub type Ground {
  // A bulb that dies stays here until its place is dug up, or the dead are cleared out.
  places: SortedMap<Place, ()> = SortedMap.new(),
  // These have yet to be filed: each bulb from this number on, and the older ones that were planted
  // since the last lift.
  first_unfiled: Size = 0,
  replanted: List<BulbId> = [],
}
  claim @places.is_valid()
  claim every entry in @places.entries() { 0 <= entry.key.2 < @first_unfiled }
  claim every id in @replanted { 0 <= id < @first_unfiled }
  claim are_new_to(@places, @replanted)

// Each living bulb in the ground is filed where it lies, or is due to be. None is filed anywhere
// else, and none in the shed is listed as replanted.
pub spec fn Ground.covers(self, bulbs: [Bulb]) -> Bool {
  @first_unfiled <= bulbs.size
    and (every id, bulb in bulbs {
      id >= @first_unfiled or @replanted.has(id) or is_filed(@places, bulb, id)
    })
    and are_true(@places, bulbs)
    and every id in @replanted { bulbs.get(id)?.spot is not none }
}

// Each place is where its bulb lies, or where it died.
spec fn are_true(places: SortedMap<Place, ()>, bulbs: [Bulb]) -> Bool {
  every entry in places.entries() {
    bulbs.get(entry.key.2)?.spot is some(spot) and (spot.x, spot.y) == (entry.key.0, entry.key.1)
  }
}

// None of these bulbs is filed yet, and none is listed twice.
spec fn are_new_to(places: SortedMap<Place, ()>, ids: [BulbId]) -> Bool {
  ids.all_distinct(id => id) and every entry in places.entries() { not ids.has(entry.key.2) }
}

// It's filed, unless it's dead or in the shed.
spec fn is_filed(places: SortedMap<Place, ()>, bulb: Bulb, id: BulbId) -> Bool {
  if record_rules.is_alive(bulb) and bulb.spot is some(spot) {
    places.has((spot.x, spot.y, id))
  } else {
    true
  }
}

pub fn Ground.new() -> Ground { Ground {} }

pub fn Ground.note_planting(edit self, id: BulbId) {
  proved require id >= 0, are_new_to(@places, @replanted + [id])

  if id < @first_unfiled { @replanted.push(id) }
}

// Forgets the bulbs in an area, and returns their numbers in order. Some of them may be dead. On
// the way it brings the index up to date, so that every living bulb elsewhere is filed.
pub fn Ground.take_out(edit self, bulbs: [Bulb], first_living: Size, area: Area) -> List<BulbId> {
  proved require @covers(bulbs), record_rules.has_none_alive_before(bulbs, first_living)
  claim never panics
  claim lifting.lists_all_in(result, bulbs, area)
  claim @first_unfiled == bulbs.size and @replanted.is_empty() and are_true(@places, bulbs)
  claim every entry in @places.entries() { not is_place_in(entry.key, area) }
  claim every id, bulb in bulbs { lift_rules.is_in(bulb, area) or is_filed(@places, bulb, id) }

  @start_again_if_mostly_dead(bulbs.size - first_living)
  unfiled = @take_unfiled(bulbs, first_living)
  var ids = take_filed(edit @places, area)
  list_or_file(edit ids, edit @places, unfiled, bulbs, area)
  ids.sort()
  ids.dedup()
  ids
}

// This keeps an old garden as quick as a young one.
fn Ground.start_again_if_mostly_dead(edit self, most_living: Size) {
  if @places.size > 2 * most_living { self = Ground.new() }
}

// Returns the bulbs that are due to be filed, and leaves that to the caller.
fn Ground.take_unfiled(edit self, bulbs: [Bulb], first_living: Size) -> List<BulbId> {
  proved require @covers(bulbs), record_rules.has_none_alive_before(bulbs, first_living)
  claim never panics
  claim identical(@places, old @places) and @first_unfiled == bulbs.size and @replanted.is_empty()
  claim are_new_to(@places, result) and every id in result { 0 <= id < bulbs.size }
  claim every id, bulb in bulbs { result.has(id) or is_filed(@places, bulb, id) }

  var unfiled = replace(edit @replanted, [])
  first_new = max(@first_unfiled, first_living)
  for id in first_new..bulbs.size { unfiled.push(id) }

  @first_unfiled = bulbs.size
  unfiled
}

// Adds the unfiled bulbs that are in the area to `ids`, and files the rest. So lifting a whole
// field doesn't file each of its bulbs just to take it out again.
fn list_or_file(
  edit ids: List<BulbId>,
  edit places: SortedMap<Place, ()>,
  unfiled: [BulbId],
  bulbs: [Bulb],
  area: Area,
) {
  proved require places.is_valid(), are_true(places, bulbs), are_new_to(places, unfiled)
  proved require every entry in places.entries() { not is_place_in(entry.key, area) }
  proved require every id in ids + unfiled { 0 <= id < bulbs.size }
  proved require every id, bulb in bulbs {
    unfiled.has(id) or is_listed_or_filed(ids, places, bulb, id, area)
  }

  claim never panics
  claim places.is_valid() and are_true(places, bulbs)
  claim every entry in places.entries() { not is_place_in(entry.key, area) }
  claim every id in ids { 0 <= id < bulbs.size }
  claim every id, bulb in bulbs { is_listed_or_filed(ids, places, bulb, id, area) }

  proof no_more_places_than_bulbs(places, unfiled, bulbs)
  for at, id in unfiled {
    // The map has room for every bulb that's still to come.
    invariant places.is_valid() and places.size + unfiled.size - at <= bulbs.size
    invariant every other, bulb in bulbs {
      unfiled[at..].has(other) or is_listed_or_filed(ids, places, bulb, other, area)
    }

    bulb = bulbs[id]
    if bulb.is_alive() and bulb.spot is some(spot) {
      if area.contains(spot) { ids.push(id) } else { file(edit places, (spot.x, spot.y, id)) }
    }
  }
}

// A sorted map panics at 2^48 entries, which is also the most bulbs that a list can hold. The
// prover only rules that out from a plain `require`, which `list_or_file` is proved to meet.
fn file(edit places: SortedMap<Place, ()>, place: Place) {
  require places.size < 1 << 48
  claim never panics

  _ = places.put(place, ())
}

spec fn is_listed_or_filed(
  ids: [BulbId],
  places: SortedMap<Place, ()>,
  bulb: Bulb,
  id: BulbId,
  area: Area,
) -> Bool {
  if lift_rules.is_in(bulb, area) {
    ids.has(id) or not record_rules.is_alive(bulb)
  } else {
    is_filed(places, bulb, id)
  }
}

spec fn is_place_in(place: Place, area: Area) -> Bool {
  area.min_x <= place.0 <= area.max_x and area.min_y <= place.1 <= area.max_y
}

// Removes the places in an area, and returns their bulbs' numbers.
fn take_filed(edit places: SortedMap<Place, ()>, area: Area) -> List<BulbId> {
  proved require places.is_valid(), every entry in places.entries() { entry.key.2 >= 0 }
  claim never panics
  claim places.is_valid()
  claim every place: Place {
    places.has(place) == ((old places).has(place) and not is_place_in(place, area))
  }

  claim every place: Place {
    if (old places).has(place) and is_place_in(place, area) { result.has(place.2) }
  }

  claim every id in result {
    any entry in (old places).entries() { entry.key.2 == id }
  }

  found = places_in(places, area)
  for at, place in found {
    invariant places.is_valid()
    invariant every other: Place {
      places.has(other) == ((old places).has(other) and not found[..at].has(other))
    }

    _ = places.remove(place)
  }

  found.map(place => place.2)
}

// Goes up each x that has bulbs, and skips those that are below the area or above it.
fn places_in(places: SortedMap<Place, ()>, area: Area) -> List<Place> {
  proved require places.is_valid(), every entry in places.entries() { entry.key.2 >= 0 }
  claim never panics
  claim every place in result { places.has(place) and is_place_in(place, area) }
  claim every entry in places.entries() {
    if is_place_in(entry.key, area) { result.has(entry.key) }
  }

  var found = List<Place>()
  var rest = places.iter().at_least((area.min_x, area.min_y, 0))
  var last_x: Int? = none
  while rest.next()?.key is some((x, y, id)) and x <= area.max_x {
    invariant rest.is_valid() and not rest.is_reversed()
    invariant every place in found { places.has(place) and is_place_in(place, area) }
    invariant every entry in rest.entries() { places.has(entry.key) and entry.key.0 >= area.min_x }
    invariant every entry in places.entries() {
      if is_place_in(entry.key, area) { found.has(entry.key) or rest.entries().has(entry) }
    }

    if area.min_y <= y <= area.max_y {
      found.push((x, y, id))
    } else if x == last_x {
      // Skipping costs more than a step, so a lone bulb is just stepped over.
      rest = rest.at_least((x, if y < area.min_y { area.min_y } else { Int.max_value() }, 0))
    }

    last_x = x
  }

  found
}
