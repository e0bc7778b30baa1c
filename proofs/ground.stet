// Why the index never fills its sorted map.

part of ground

// No bulb is filed twice, or is both filed and due to be.
proof fn no_more_places_than_bulbs(places: SortedMap<Place, ()>, unfiled: [BulbId], bulbs: [Bulb]) {
  require places.is_valid(), are_true(places, bulbs), are_new_to(places, unfiled)
  require every id in unfiled { 0 <= id < bulbs.size }
  claim places.size + unfiled.size <= bulbs.size

  spec filed = places.entries().map(entry => entry.key.2)
  pigeonhole_in_range(filed + unfiled, id => id, 0, bulbs.size)
}
