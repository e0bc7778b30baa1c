// Why checking each bulb against just her mother and her daughters checks every rule of descent.

part of load_rules

pub spec fn is_listed_by_her_mother(bulbs: [Bulb], id: BulbId) -> Bool {
  mother_id = bulbs[id].mother else return true
  0 <= mother_id < id
    and bulbs[mother_id].variety == bulbs[id].variety
    and 0 <= bulbs[mother_id].first_daughter <= id
    and id < bulbs[mother_id].first_daughter + bulbs[mother_id].daughter_count
}

pub spec fn lists_her_daughters(bulbs: [Bulb], id: BulbId) -> Bool {
  mother = bulbs[id]
  food = mother.reserves + mother.earnings
  end = mother.first_daughter + mother.daughter_count
  if mother.stage is :spent {
    id < mother.first_daughter <= end <= bulbs.size
      and food_rules.passes_on_her_food(bulbs, id)
      and every daughter in mother.first_daughter..end {
        bulbs[daughter].mother == id
          and 300 <= bulbs[daughter].weight <= bulbs[mother.first_daughter].weight
          and bulbs[daughter].weight
            == food_rules.share_of(food, mother.daughter_count, daughter - mother.first_daughter)
      }
  } else {
    true
  }
}

pub proof fn near_checks_suffice(bulbs: [Bulb], today: Date) {
  require every bulb in bulbs { limits.allow(bulb, today) }
  require every id in 0..bulbs.size { is_listed_by_her_mother(bulbs, id) }
  require every id in 0..bulbs.size { lists_her_daughters(bulbs, id) }
  claim record_rules.are_sound(bulbs)
}
