// A generic function is proved for the types and closures that it's given. This file gives
// `extract` every database there could be, with numbers or Texts for ids. Users can't import it.

import ./slices { Limits, Link, Slice }

pub data NoSuchRecord {}

pub fn extract_from(
  database: Map<Int, List<Link<Int>>>,
  seeds: [Int],
  budget: Size,
  limits: Limits,
  excluded: [Int],
) -> Slice<Int> {
  slices.extract(seeds, budget, id => database.get(id) else fail NoSuchRecord {}, limits, excluded)
}

// A live database may give any answer to any call, whatever it said before.
pub port LiveDatabase {
  links_of(id: Str) within 5s -> found(List<Link<Text>>) | missing
}

pub fn extract_live(seeds: [Text], budget: Size, limits: Limits, excluded: [Text]) -> Slice<Text> {
  slices.extract(seeds, budget, id => {
    :found(links) = LiveDatabase.links_of(id) else fail NoSuchRecord {}
    links
  }, limits, excluded)
}
