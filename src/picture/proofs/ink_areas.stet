// How a total of areas changes.
part of ink_areas

proof fn nothing_past_the_end(areas: [Int], inks: InkSet, end: Int) {
  require end <= 256
  claim total_below(areas, inks, end) == total_below(areas, inks, min(areas.size, end))

  if end > areas.size { nothing_past_the_end(areas, inks, end - 1) }
}

pub proof fn total_of_one(areas: [Int], inks: InkSet, ink: Ink) {
  require ink < areas.size, every other: Ink { inks.has(other) == (other == ink) }
  claim total(areas, inks) == areas[ink]

  prove every end in 0..257 {
    total_below(areas, inks, end) == if ink < end { areas[ink] } else { 0 }
  }
}
