// Orders records so that each comes after the records that it requires, or finds a loop that makes
// that impossible. Here a record is just a number, and its links.

import graph

// One reference field of a record. It has no target if the field is null.
pub data Link { target: Size?, is_required: Bool }
pub type Links = List<Link>

// Stands for the link at `slot` among a record's links.
pub data Hop { record: Size, slot: Size }

// `positions[record]` is where that record is in `records`.
pub data Order { records: List<Size>, positions: List<Size> }

// In a loop, each hop leads to the record of the next, and the last leads back to the first.
pub type Sorted = order(Order) | loop(List<Hop>)

// Whether a record that requires itself counts as a loop.
pub type SelfLinks = are_loops | are_ignored

// The record that has to come first because of this link, if there is one.
pub fn prerequisite(record: Size, link: Link, self_links: SelfLinks) -> Size? {
  target = try link.target
  is_ignored = target == record and self_links is :are_ignored
  if link.is_required and not is_ignored { target } else { none }
}

// Orders all the records. The target of an optional link comes first too, unless that link is part
// of a loop.
pub fn sort(rows: [Links], self_links: SelfLinks) -> Sorted {
  var search = Search { marks: List.filled(rows.size, Mark.unseen) }
  for start in preferred_order(rows) {
    if search.place(rows, self_links, start) is some(hops) { return :loop(hops) }
  }

  positions = search.marks.map(mark => {
    :placed(position) = mark else panic("the preferred order has every record")
    position
  })

  :order(Order { records: search.placed, positions })
}

// An order that only goes against links that are part of a loop, and against few of those. It takes
// no notice of which links are required.
fn preferred_order(rows: [Links]) -> List<Size> {
  links = graph.Graph.of(rows, (edit edges, row) => {
    for link in row {
      if link.target is some(target) { edges.add(target) }
    }
  })

  components = links.strongly_connected_components()
  var records = links.postorder(List.filled_by(rows.size, record => record))
  records.sort_by_int(record => Int(components.labels[record]))
  records.map(record => Size(record))
}

// The number is the record's position, in the path or among the placed records.
type Mark = unseen | on_path(Size) | placed(Size)

// A depth-first search along the required links.
type Search { marks: List<Mark>, placed: List<Size> = [] }

// Places `start` after all that it requires, or returns the loop that prevents it. It keeps its own
// stack, since a chain of records can be far longer than the call stack allows.
fn Search.place(edit self, rows: [Links], self_links: SelfLinks, start: Size) -> List<Hop>? {
  if @marks[start] is not :unseen { return none }
  var path: List<Hop> = [Hop { record: start, slot: 0 }]
  @marks[start] = :on_path(0)
  while path.last() is some(hop) {
    if hop.slot == rows[hop.record].size {
      @marks[hop.record] = :placed(@placed.size)
      @placed.push(hop.record)
      _ = path.pop()
      continue
    }

    target = prerequisite(hop.record, rows[hop.record][hop.slot], self_links) else {
      path[path.size - 1].slot += 1
      continue
    }

    match @marks[target] {
      :placed(_) => path[path.size - 1].slot += 1
      :on_path(depth) => return path[depth..]
      :unseen => {
        @marks[target] = :on_path(path.size)
        path.push(Hop { record: target, slot: 0 })
      }
    }
  }

  none
}
