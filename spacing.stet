// Chooses shifts that keep valid blocks far apart.
//
// Flipping two payload bits whose checks pair up nearby, in the same lanes of the chain, only flips
// the few links between each pair. That turns one valid block into another, so no check can notice
// it. With random shifts, a few seeds in a hundred would make such a code.

import ./draft { Draft }
import ./graph { Lane, lanes }

// A column with more edges than this is most unlikely to have them all pair up.
const most_edges_at_risk = 4

// A cycle with more links than this isn't counted.
const longest_reach = 6

// Returns the shift for a new edge that makes the fewest short cycles with the chain. Of those that
// tie, it's the first from `start`.
pub fn best_shift(
  draft: Draft,
  layer: Size,
  column: Size,
  payload_columns: Size,
  start: Lane,
) -> Lane {
  proved require layer < draft.layers.size and column < payload_columns <= draft.columns.size
  claim never panics

  // In crowded layers, every shift has a short cycle within a few links.
  reach = min(longest_reach, 32 * draft.layers.size / payload_columns)

  // These only rank the shifts, so one that saturated would just be among the worst.
  var costs = [0; lanes]

  // A column's own edges can pair up too, at any distance.
  for near in draft.columns[column] { costs[near.shift] += cost(2, reach) }

  for neighbor in max(layer - reach, 0)..min(layer + reach + 1, draft.layers.size) {
    for edge in draft.layers[neighbor].edges {
      links = draft.columns[edge.column]
      if edge.column >= payload_columns or edge.column == column { continue }
      if links.size > most_edges_at_risk { continue }

      for far in links {
        if far.layer == neighbor { continue }
        for near in draft.columns[column] {
          distance = (neighbor - layer).abs() + (far.layer - near.layer).abs()
          if distance > reach { continue }  // Most cycles are too long to cost anything.
          shift = (edge.shift - far.shift + near.shift) & (draft.width - 1)
          costs[shift] = costs[shift].saturating_add(cost(distance, reach))
        }
      }
    }
  }

  var best = start % draft.width
  for step in 1..draft.width {
    shift = (start + step) % draft.width
    if costs[shift] < costs[best] { best = shift }
  }

  best
}

// A cycle that's one link shorter is four times as bad.
fn cost(distance: Int, reach: Int) -> Int {
  require distance >= 0, 0 <= reach <= longest_reach

  if distance > reach { 0 } else { 1 << (2 * (reach - distance)) }
}
