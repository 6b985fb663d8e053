// Puts the records in the order that they have on paper, as far as the copies show it.

import graph
import ./entries { Entries }
import ./grouping { Grouping }

// Returns the groups that have rows, in an order that suits every copy. Where the copies disagree
// about the order, the first one prevails.
pub fn in_paper_order(entries: Entries, grouping: Grouping) -> List<Size> {
  proved require grouping.group_of.size == entries.rows.size
  claim every group: Size { result.count_of(group) == Int(grouping.has_rows(group)) }

  var order = List<Size>(), is_listed = List.filled(grouping.members.size, false)
  var next_rows = entries.sources.map(source => Int(source.start))
  sources_of =
    grouping.members.map(rows => Set.of(rows.map(row => entries.rows[row].source)).keys())
  loop {
    invariant every group: Size { order.count_of(group) == Int(is_listed.get(group) == true) }
    invariant every group, is_in in is_listed { not is_in or grouping.has_rows(group) }

    heads = first_unlisted(entries, grouping, is_listed, edit next_rows)
    waiting = heads.filter_map(head => head)
    if waiting.is_empty() { return order }

    ready = waiting.find_where(group => sources_of[group].all(source => heads[source] == group))
    group = waiting[ready else first_in_conflict(waiting, heads, sources_of)]
    order.push(group)
    is_listed[group] = true
  }
}

// Each waiting group has to wait for the heads of the copies that have it. Returns the position of
// the first among some that wait only for each other, since any other can still keep its place.
fn first_in_conflict(waiting: [Size], heads: [Size?], sources_of: [List<Size>]) -> Int {
  waits = waiting.flat_map(group => {
    sources_of[group].map(source => (group, heads[source] else panic("it has that group left")))
  })

  conflict = graph.strongly_connected_components(waiting, waits)[0]
  waiting.find_where(group => conflict.has(group)) else panic("they're all waiting")
}

// Returns each copy's first group that isn't listed yet, and moves `next_rows` on to its row there.
fn first_unlisted(
  entries: Entries,
  grouping: Grouping,
  is_listed: [Bool],
  edit next_rows: [Int],
) -> List<Size?> {
  proved require grouping.group_of.size == entries.rows.size
  proved require are_listed_up_to(entries, grouping, is_listed, next_rows)
  claim are_listed_up_to(entries, grouping, is_listed, next_rows)
  claim every head in result {
    if head is some(group) { is_listed.get(group) == false and grouping.has_rows(group) }
  }

  claim if result.all(head => head is none) {
    every group in grouping.group_of { is_listed.get(group) == true }
  }

  var heads = List<Size?>()
  for at, source in entries.sources {
    invariant are_listed_up_to(entries, grouping, is_listed, next_rows)
    invariant heads.size == at
    invariant every done, head in heads {
      match head {
        some(group) => is_listed.get(group) == false and grouping.has_rows(group)
        none => next_rows[done] >= entries.sources[done].end
      }
    }

    var row = next_rows[at]
    while row < source.end and is_listed[grouping.group_of[row]] { row += 1 }

    next_rows[at] = row
    heads.push(if row < source.end { grouping.group_of[row] } else { none })
  }

  heads
}

spec fn are_listed_up_to(
  entries: Entries,
  grouping: Grouping,
  is_listed: [Bool],
  next_rows: [Int],
) -> Bool {
  next_rows.size == entries.sources.size and every at, source in entries.sources {
    source.start <= next_rows[at] <= source.end and every row in source.start..next_rows[at] {
      grouping.group_of.get(row) is some(group) and is_listed.get(group) == true
    }
  }
}
