// Orders records so that each comes after the records that it requires, or finds a loop that makes
// that impossible. Here a record is just a number, and its links.

import graph

// One reference field of a record. It has no target if the field is null.
pub data Link { target: Size?, is_required: Bool }
pub type Links = List<Link>

// Stands for the link at `slot` among a record's links.
pub data Hop { record: Size, slot: Size }

// `positions[record]` is where that record is in `records`.
pub data Order { records: List<Size>, positions: List<Size> }

// In a loop, each hop leads to the record of the next, and the last leads back to the first.
pub type Sorted = order(Order) | loop(List<Hop>)

// Whether a record that requires itself counts as a loop.
pub type SelfLinks = are_loops | are_ignored

// The record that has to come first because of this link, if there is one.
pub fn prerequisite(record: Size, link: Link, self_links: SelfLinks) -> Size? {
  target = try link.target
  is_ignored = target == record and self_links is :are_ignored
  if link.is_required and not is_ignored { target } else { none }
}

// Orders all the records. The target of an optional link comes first too, unless that link is part
// of a loop. The `urgent` records, and those that they lead to, come before the rest.
pub fn sort(rows: [Links], self_links: SelfLinks, urgent: [Int] = []) -> Sorted {
  claim if result is :order(order) { is_order(rows, self_links, order) }
  claim if result is :loop(hops) { is_loop(rows, self_links, hops) }

  var search = Search { marks: List.filled(rows.size, Mark.unseen) }
  for start in preferred_order(rows, urgent) {
    if search.place(rows, self_links, start) is some(hops) { return :loop(hops) }
  }

  positions = search.marks.map(mark => {
    :placed(position) = mark else panic("the preferred order has every record")
    position
  })

  :order(Order { records: search.placed, positions })
}

// An order that only goes against links that are part of a loop, and against few of those. It takes
// no notice of which links are required.
fn preferred_order(rows: [Links], urgent: [Int]) -> List<Size> {
  links = graph.Graph.of(rows, (edit edges, row) => {
    for link in row {
      if link.target is some(target) { edges.add(target) }
    }
  })

  components = links.strongly_connected_components()

  // allow(slow-guard): the search goes through the same list.
  var records = links.postorder(urgent + List.filled_by(rows.size, record => Int(record)))

  // The search leaves a component only after it has left all that the component leads to.
  var ends = List.filled(components.count, 0)
  for at, record in records { ends[components.labels[record]] = at }
  records.sort_by_int(record => ends[components.labels[record]])
  records.map(record => Size(record))
}

// The number is the record's position, in the path or among the placed records.
type Mark = unseen | on_path(Size) | placed(Size)

// A depth-first search along the required links.
type Search { marks: List<Mark>, placed: List<Size> = [] }

// Places `start` after all that it requires, or returns the loop that prevents it. It keeps its own
// stack, since a chain of records can be far longer than the call stack allows.
fn Search.place(edit self, rows: [Links], self_links: SelfLinks, start: Size) -> List<Hop>? {
  proved require @is_valid(rows, self_links, [])
  claim if result is some(hops) { is_loop(rows, self_links, hops) }
  claim if result is none { @is_valid(rows, self_links, []) }

  if @marks[start] is not :unseen { return none }
  var path: List<Hop> = [Hop { record: start, slot: 0 }]
  @marks[start] = :on_path(0)
  while path.last() is some(hop) {
    invariant @is_valid(rows, self_links, path)

    if hop.slot == rows[hop.record].size {
      @marks[hop.record] = :placed(@placed.size)
      @placed.push(hop.record)
      _ = path.pop()
      continue
    }

    target = prerequisite(hop.record, rows[hop.record][hop.slot], self_links) else {
      path[path.size - 1].slot += 1
      continue
    }

    match @marks[target] {
      :placed(_) => path[path.size - 1].slot += 1
      :on_path(depth) => return path[depth..]
      :unseen => {
        @marks[target] = :on_path(path.size)
        path.push(Hop { record: target, slot: 0 })
      }
    }
  }

  none
}

// Every record appears once, and after all that it requires.
pub spec fn is_order(rows: [Links], self_links: SelfLinks, order: Order) -> Bool {
  order.positions.size == rows.size
    and (every at, record in order.records { record < rows.size and order.positions[record] == at })
    and (every record, at in order.positions {
      at < order.records.size and order.records[at] == record
    })
    and every record, row in rows {
      every link in row {
        if prerequisite(record, link, self_links) is some(target) {
          target < rows.size and order.positions[target] < order.positions[record]
        }
      }
    }
}

pub spec fn is_loop(rows: [Links], self_links: SelfLinks, hops: [Hop]) -> Bool {
  hops.size > 0
    and leads_to(rows, self_links, hops[hops.size - 1], hops[0].record)
    and every at in 1..hops.size { leads_to(rows, self_links, hops[at - 1], hops[at].record) }
}

pub spec fn leads_to(rows: [Links], self_links: SelfLinks, hop: Hop, target: Size) -> Bool {
  hop.record < rows.size
    and hop.slot < rows[hop.record].size
    and prerequisite(hop.record, rows[hop.record][hop.slot], self_links) == target
}

// The marks agree with the path and the placed records, each hop of the path leads to the next, and
// every link that the search has passed is satisfied.
spec fn Search.is_valid(self, rows: [Links], self_links: SelfLinks, path: [Hop]) -> Bool {
  @marks.size == rows.size
    and (every record, mark in @marks {
      match mark {
        :unseen => true
        :on_path(at) => at < path.size and path[at].record == record
        :placed(at) => at < @placed.size and @placed[at] == record
      }
    })
    and (every at, record in @placed {
      record < rows.size and @marks[record] == :placed(at) and every link in rows[record] {
        is_met(@marks, prerequisite(record, link, self_links), at)
      }
    })
    and (every at, hop in path {
      hop.record < rows.size
        and @marks[hop.record] == :on_path(at)
        and hop.slot <= rows[hop.record].size
        and every slot in 0..hop.slot {
          is_met(@marks, prerequisite(hop.record, rows[hop.record][slot], self_links), @placed.size)
        }
    })
    and every at in 1..path.size { leads_to(rows, self_links, path[at - 1], path[at].record) }
}

// Whether a prerequisite, if there is one, has been placed before this position.
spec fn is_met(marks: [Mark], needed: Size?, limit: Int) -> Bool {
  target = needed else return true
  target < marks.size and marks[target] is :placed(at) and at < limit
}
