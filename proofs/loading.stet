// Why groups in a good order make safe steps.

part of slices

// None of the group is loaded, and all else that it requires is.
spec fn is_ready<Id: Key + Copy>(group: [Id], loaded: Set<Id>, records: Records<Id>) -> Bool {
  every id in group {
    records.has(id) and not loaded.has(id) and every link in records[id].links {
      if link is :required(_, target) { loaded.has(target) or group.has(target) }
    }
  }
}

proof fn next_group_is_ready<Id: Key + Copy>(
  groups: [List<Id>],
  at: Int,
  loaded: Set<Id>,
  records: Records<Id>,
) {
  require 0 <= at < groups.size, is_good_order(groups, records), is_complete(records)
  require every id: Id { loaded.has(id) == is_grouped(id, groups[..at]) }
  claim is_ready(groups[at], loaded, records)

  prove every id in groups[at] {
    every target: Id {
      if requires(records, id, target) { loaded.has(target) or groups[at].has(target) }
    }
  }
}

proof fn fill_in_is_safe<Id: Key + Copy>(
  link: Reference<Id>,
  steps: [Step<Id>],
  records: Records<Id>,
) {
  require loads_safely(steps, records), records.has(link.from), records.has(link.to)
  claim loads_safely(steps + [Step<Id>.fill_in(link)], records)
}

proof fn filling_in_restores_links<Id: Key + Copy>(steps: [Step<Id>], records: Records<Id>) {
  require fills_in_postponed(steps, records)
  claim restores_links(steps, records)

  prove every link in links_left_empty(steps) { is_real(link, records) }
  prove every link in links_filled_in(steps) { is_filled_in(link, steps) }
  prove every step in steps {
    if step is :fill_in(link) { links_filled_in(steps).has(link) }
  }

  prove every step in steps {
    every load in loads_of(step) {
      every link in load.leave_empty { links_left_empty(steps).has(link) }
    }
  } by {
    prove left_empty_by(step).has(link)
  }
}
