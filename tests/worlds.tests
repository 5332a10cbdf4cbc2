// Small databases for generated tests, and slow, obvious answers about them.

import random
import slices { Limits, Link, Reach, Slice }

// With few ids and small limits, links often meet and limits often bite.
pub type Id = Int where 0 <= it < 7
pub type Small = Int where 0 <= it <= 3
pub type Budget = Int where 0 <= it <= 8

pub data World {
  links: List<List<Link<Int>>>,
  seeds: List<Int>,
  budget: Size,
  limits: Limits,
  excluded: List<Int> = [],
}

// What Stet generates and shrinks. `world` makes it into a World.
pub data Sketch {
  links: List<(Id, Link<Id>)>,
  seeds: List<Id>,
  budget: Budget,
  limits: [Small?; 5],
}

pub fn Sketch.world(self) -> World {
  var links = List.filled(7, List<Link<Int>>())
  for (from, link) in @links {
    links[from].push(match link {
      :required(name, target) => :required(name, target)
      :optional(name, target) => :optional(name, target)
      :one_to_many(name, targets) => :one_to_many(name, targets.map(target => Int(target)))
      :parts(name, targets) => :parts(name, targets.map(target => Int(target)))
    })
  }

  limits = limits_of(@limits.map(limit => limit.map(most => Size(most))))
  World { links, seeds: @seeds.map(seed => Int(seed)), budget: @budget, limits }
}

// A larger world than a Sketch, for long chains and loops inside loops.
pub fn random_world(seed: u64) -> World {
  var rng = random.new(seed)
  size = 1 + rng.below(30)
  most_links = 1 + rng.below(5)
  links = List.filled_by(size, _ => List.filled_by(rng.below(most_links + 1), at => {
    match rng.below(5) {
      0 | 1 => Link<Int>.required("r{at}", rng.below(size))
      2 | 3 => :optional("o{at}", rng.below(size))
      else => :one_to_many("m{at}", List.filled_by(rng.below(4), _ => rng.below(size)))
    }
  }))

  seeds = List.filled_by(1 + rng.below(4), _ => rng.below(size))
  limits = List.filled_by(5, _ => if rng.below(3) == 0 { Size.of(rng.below(4)) } else { none })
  World { links, seeds, budget: rng.below(size + 5), limits: limits_of(limits) }
}

// A random world in which each record also has a long one-to-many link, for long runs of misses.
pub fn crowded_world(seed: u64) -> World {
  var world = random_world(seed), rng = random.new(~seed)
  size = world.links.size
  for edit links in world.links {
    targets = List.filled_by(rng.below(12), _ => rng.below(size))
    links.insert(rng.below(links.size + 1), :one_to_many("crowd", targets))
  }

  world
}

// Many records require a shared core, which may have loops and is about as large as the budget or
// the `required` limit allows. The seed leads to all of them and to the core, in any order.
pub fn shared_world(seed: u64) -> World {
  var rng = random.new(seed)
  core = 12 + rng.below(8)
  size = core + 90
  var links = List.filled_by(size, id => List.filled_by(1 + rng.below(2), at => {
    next = if id < core { (id + 1) % core } else { rng.below(3) }
    Link<Int>.required("r{at}", if at == 0 { next } else { rng.below(id + 1) })
  }))

  if rng.below(2) == 0 { links[core - 1].clear() }
  if rng.below(2) == 0 { links[0].push(:parts("all", List.filled_by(core, id => id))) }
  for _ in 0..rng.below(6) { links[rng.below(size)].clear() }

  var targets = List.filled_by(size, id => id)
  rng.shuffle(edit targets)
  if rng.below(2) == 0 { targets.sort_by(id => id < core) }
  links.push(targets.map(id => :optional("o{id}", id)))

  most = core - 2 + rng.below(5)
  if rng.below(2) == 0 {
    return World { links, seeds: [size], budget: most, limits: Limits {} }
  }

  World { links, seeds: [size], budget: size, limits: Limits { required: most - 2 } }
}

// The same world, with parts links on some records. About half of the parts require their owner.
pub fn World.with_parts(self, seed: u64) -> World {
  var links = copy @links, rng = random.new(seed +% 1_000_000)
  for at in 0..1 + rng.below(1 + links.size / 2) {
    owner = rng.below(links.size)
    targets = List.filled_by(rng.below(4), _ => rng.below(links.size))
    links[owner].insert(rng.below(links[owner].size + 1), :parts("p{at}", targets))
    for target in targets {
      if rng.below(2) == 0 { links[target].push(:required("owner", owner)) }
    }
  }

  World { ..self, links }
}

// The same world, with a few ids excluded. They may repeat, or name a record that doesn't exist.
pub fn World.with_exclusions(self, seed: u64) -> World {
  var rng = random.new(seed +% 2_000_000)
  World { ..self, excluded: List.filled_by(1 + rng.below(3), _ => rng.below(@links.size + 1)) }
}

fn limits_of(limits: [Size?]) -> Limits {
  Limits {
    required: limits[0],
    optional: Reach { depth: limits[1], fan_out: limits[2] },
    one_to_many: Reach { depth: limits[3], fan_out: limits[4] },
  }
}

pub fn World.slice(self) -> Slice<Int> {
  slices.extract(@seeds, @budget, id => @links[id], @limits, @excluded)
}

pub fn World.required(self, id: Int) -> List<Int> {
  @links[id].filter_map(link => if link is :required(_, target) { target } else { none })
}

pub fn World.optional(self, id: Int) -> List<(Text, Int)> {
  @links[id].filter_map(link => if link is :optional(name, target) { (name, target) } else { none })
}

pub fn World.parts(self, id: Int) -> List<Int> {
  @links[id].flat_map(link => if link is :parts(_, targets) { copy targets } else { [] })
}

// A record, all that it requires and all of its parts, and theirs in turn.
pub fn World.bundle(self, id: Int) -> Set<Int> {
  reached(id, from => @required(from) + @parts(from))
}

pub fn World.keeps_out(self, id: Int) -> Bool { @bundle(id).any(other => @excluded.has(other)) }

pub fn reached(start: Int, next: fn(Int) -> List<Int>) -> Set<Int> {
  var found = Set.of([start])
  loop {
    before = found.keys()
    for id in before { found.extend(next(id)) }
    if found.size == before.size { return found }
  }
}
