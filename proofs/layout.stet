// What follows from the layout, and what keeps it.

part of layout

// Says that the first `count` layers have only gained edges, to columns below `hub`.
pub spec fn keeps_parity(before: [Layer], after: [Layer], count: Int, hub: Int) -> Bool {
  count <= before.size and count <= after.size and every at in 0..count {
    after[at].parity == before[at].parity
      and edges_from(after[at].edges, hub) == edges_from(before[at].edges, hub)
      and every edge in before[at].edges { after[at].edges.has(edge) }
  }
}

pub proof fn stays_chain(before: [Layer], after: [Layer], count: Int, hub: Int, width: Width) {
  require keeps_parity(before, after, count, hub), is_chain(before, count, hub, width)
  claim is_chain(after, count, hub, width)

  prove every at in 0..count { link(after, at) == link(before, at) }
}

pub proof fn stays_covered(
  before: [Layer],
  after: [Layer],
  count: Int,
  hub: Int,
  from: Int,
  to: Int,
) {
  require keeps_parity(before, after, count, hub), covers_twice(before, count, from, to)
  claim covers_twice(after, count, from, to)
}
