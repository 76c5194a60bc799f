// How a total of areas changes.
part of ink_areas

proof fn one_area_changes(before: [Int], after: [Int], inks: InkSet, ink: Ink, end: Int) {
  require end <= 256
  require every other in 0..256 {
    other == ink or (after.get(other) else 0) == (before.get(other) else 0)
  }

  claim total_below(after, inks, end)
    == total_below(before, inks, end)
      + if ink < end and inks.has(ink) {
        (after.get(ink) else 0) - (before.get(ink) else 0)
      } else {
        0
      }

  if end > 0 { one_area_changes(before, after, inks, ink, end - 1) }
}

proof fn nothing_past_the_end(areas: [Int], inks: InkSet, end: Int) {
  require end <= 256
  claim total_below(areas, inks, end) == total_below(areas, inks, min(areas.size, end))

  if end > areas.size { nothing_past_the_end(areas, inks, end - 1) }
}

proof fn all_zero(areas: [Int], inks: InkSet, end: Int) {
  require end <= 256, every area in areas { area == 0 }
  claim total_below(areas, inks, end) == 0

  if end > 0 { all_zero(areas, inks, end - 1) }
}

pub proof fn total_of_one(areas: [Int], inks: InkSet, ink: Ink) {
  require ink < areas.size, every other: Ink { inks.has(other) == (other == ink) }
  claim total(areas, inks) == areas[ink]

  prove every end in 0..257 {
    total_below(areas, inks, end) == if ink < end { areas[ink] } else { 0 }
  } by {
    unfold total_below(areas, inks, end)
  }
}
