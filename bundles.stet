// Finds the strands that go through the same narrow place, wherever they come from.
//
// A node's level says how far along it is from one end of the leading strand to the other. Any way
// between those ends passes each level in turn. So the level that has the most nets for its width
// is the corridor or the door, and the strands that pass it are the bundle.

import ./sites { Site }
import ./strands { Strand }

internal data Bundle {
  // They're all turned to run the same way.
  strands: List<Strand> = [],
  // The nodes of the level that they pass, if they fill most of it.
  narrows: List<Int> = [],
}

// A level may cut through several corridors. A bus may need them all, or the others may be overfull
// and spoil it. So `is_local` looks again, at just the nodes that are close to the leader.
internal fn bundle_of(site: Site, leader: Strand, is_local: Bool) -> Bundle {
  proved require site.is_sound(), site.has(leader)
  claim every strand in result.strands { site.has(strand) }
  claim never panics

  levels = levels_along(site, leader)
  whole = narrowest_bundle(site, levels)
  if not is_local { return whole }
  beside = site.spread(leader.nodes, whole.strands.size)
  narrowest_bundle(site, levels.filter((node, _) => beside.has(node)))
}

// Even a very short leader has to see a few steps to each side, where its neighbors are.
const least_sideways_reach = 8

// Gives levels to the nodes around the leader. No step changes the level by more than one.
fn levels_along(site: Site, leader: Strand) -> Map<Int, Int> {
  proved require site.has(leader)
  claim site.graph.has_nodes(result.keys())
  claim never panics

  // A node needs its distance from both ends. The leader's length gets from either end to any part
  // of it, and the rest looks to the side, further for a long leader, whose bus may spread wider.
  sideways = leader.nodes.size + least_sideways_reach
  reach = leader.nodes.size + sideways
  from_last = site.spread([leader.last()], reach)
  var levels = Map<Int, Int>()
  for node, steps in site.spread([leader.first()], reach) {
    if from_last.get(node) is some(left) { levels[node] = (steps - left).floor_div(2) }
  }

  levels
}

// Returns the levels that the strand gets past, and whether it runs the same way as the leader.
fn course_of(levels: Map<Int, Int>, strand: Strand) -> (Set<Int>, Bool) {
  along = strand.nodes.filter_map(node => levels.get(node))
  (first, last) = (along.first() else 0, along.last() else 0)
  (Set.of(along.filter(level => min(first, last) < level < max(first, last))), first < last)
}

// How many nets pass a level, and how many could.
type Cut { level: Int, net_count: F64, width: F64 }

fn narrowest_bundle(site: Site, levels: Map<Int, Int>) -> Bundle {
  proved require site.is_sound(), site.graph.has_nodes(levels.keys())
  claim every strand in result.strands { site.has(strand) }
  claim never panics

  near = site.strands_near(levels.keys())
  courses = near.map(strand => course_of(levels, strand))
  var widths = Map<Int, F64>(), traffic = Map<Int, Set<Size>>()
  for node, level in levels {
    widths.get_or_insert(level, 0.0) += F64(site.graph.nodes[node].capacity)
  }

  for at, (passed, _) in courses {
    for level in passed { traffic.get_or_insert(level, Set()).add(near[at].net_id) }
  }

  // The count is squared, or one net would fill the way out of its own terminal as well as any bus.
  cuts = traffic.map((level, net_ids) => Cut {
    level,
    net_count: F64(net_ids.size),
    width: widths.get(level) else 0.0,
  })

  narrowest = cuts.max_by(cut => cut.net_count * cut.net_count / cut.width) else return Bundle {}

  var strands = List<Strand>()
  for at, (passed, is_forward) in courses {
    if not passed.has(narrowest.level) { continue }
    strands.push(
      if is_forward { near[at] } else { Strand { ..near[at], nodes: near[at].nodes.reversed() } }
    )
  }

  is_tight = 2.0 * narrowest.net_count > narrowest.width
  Bundle {
    strands,
    narrows: levels.filter((_, level) => is_tight and level == narrowest.level).keys(),
  }
}
