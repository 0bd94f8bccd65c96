// Joins many separate sets of terminals through one graph, without overfilling any node.
//
// Each net is routed as a tree. The nets may overlap at first, and then crowded nodes grow more
// expensive, round after round, until the nets that have another way take it.

pub module

import ./crowding { find_hot_spots, matches_recount }
import ./graphs
import ./negotiation {
  are_on_good_routes, default_rounds, has_free_room, keeps_good_routes, leaves_no_easy_hot_spot,
  negotiate,
}
import ./nets as rules
import ./trees as shapes

pub type Graph = graphs.Graph
pub type Node = graphs.Node
pub type Edge = graphs.Edge
pub type BadGraph = graphs.BadGraph
pub type UnknownEnd = graphs.UnknownEnd

pub type Tree = shapes.Tree
pub type Link = shapes.Link
pub type NotATree = shapes.NotATree

pub type Net = rules.Net
pub type BadNet = rules.BadNet
pub type Fault = rules.Fault

pub type HotSpot = crowding.HotSpot

pub type Rounds = Int where it >= 1

// Either way there's one tree for each net, in the order of the nets.
pub type Outcome = routed(List<Tree>) | stuck(Stuck)

// An attempt that's no more crowded than any round was, and what's wrong with it.
pub data Stuck {
  trees: List<Tree>,
  // In order of node.
  hot_spots: List<HotSpot>,
  // The nets that can't be joined at any price, lowest first. Their trees are empty.
  unjoined: List<Int>,
}

// Routes every net that isn't locked. The same input always gives the same outcome.
//
// The first round keeps the good earlier routes, and routes the other nets. Each later one reroutes
// the nets on crowded nodes, and now and then whole buses. Afterward, nets go back to their good
// routes where there's room. With the default rounds or more, those that are still crowded move to
// any free room. If nothing is crowded by then, needless detours are taken out.
pub fn route(graph: Graph, nets: [Net], max_rounds: Rounds = default_rounds) -> Outcome
    fails BadNet {
  claim if succeeds {
    match result {
      :routed(trees) => is_legal(graph, nets, trees, []) and fits(graph, trees)
      :stuck(stuck) => is_legal(graph, nets, stuck.trees, stuck.unjoined)
        and matches_recount(graph, stuck.trees, stuck.hot_spots)
        and stuck.hot_spots.size + stuck.unjoined.size > 0
    }
  }

  // No net is off its good route while there's room for it there.
  claim if succeeds {
    match result {
      :routed(trees) => keeps_good_routes(graph, nets, trees)
      :stuck(stuck) => keeps_good_routes(graph, nets, stuck.trees)
    }
  }

  // With the default rounds or more, no net is left on a hot spot that it has a free way around.
  claim if succeeds and max_rounds >= 200 and result is :stuck(stuck) {
    leaves_no_easy_hot_spot(graph, nets, stuck.trees)
  }

  // If there's free room for an edit, it's routed in any number of rounds, and no other net moves.
  claim if succeeds and has_free_room(graph, nets) {
    result is :routed(trees) and are_on_good_routes(graph, nets, trees)
  }

  // Good input is never refused, and a refusal blames the right net for the right thing.
  claim succeeds == every net_id in 0..nets.size { rules.is_acceptable(graph, nets, net_id) }
  claim if fails BadNet(bad) { rules.is_fair_refusal(graph, nets, bad) }
  claim never panics
  claim terminates

  owners = rules.owners_of(nets)
  rules.check_nets(graph, nets, owners)
  trees = negotiate(graph, nets, owners, max_rounds)
  unjoined = review_trees(graph, nets, owners, trees)
  hot_spots = find_hot_spots(graph, trees)
  if hot_spots.is_empty() and unjoined.is_empty() { return :routed(trees) }
  :stuck(Stuck { trees, hot_spots, unjoined })
}

// Returns the nets that have no tree, and checks the others' trees. That check is proved to pass,
// but it's cheap, and so is kept as a second defense of the main rules.
fn review_trees(graph: Graph, nets: [Net], owners: rules.Owners, trees: [Tree]) -> List<Int> {
  proved require rules.is_problem(graph, nets, owners),
    rules.keeps_locks(nets, trees),
    rules.routes_all_it_can(graph, nets, trees)
  claim is_legal(graph, nets, trees, result)
  claim never panics

  var unjoined = List<Int>()
  for net_id, tree in trees {
    invariant every done in unjoined {
      0 <= done < net_id and not rules.has_route(graph, nets, done)
    }

    // The trees so far keep the rules.
    invariant every done in 0..net_id {
      rules.respects_terminals(nets, done, trees[done])
        and rules.avoids_barred(nets[done], trees[done])
        and rules.is_joined(graph, nets[done], trees[done]) != unjoined.has(done)
        and if unjoined.has(done) { trees[done].nodes.size == 0 }
    }

    if tree.is_empty() and not nets[net_id].terminals.is_empty() {
      unjoined.push(net_id)
    } else if rules.find_fault(graph, nets, owners, net_id, tree) is not none {
      panic("the negotiation returned a tree that breaks a rule")
    }
  }

  unjoined
}

// No locked route has moved, no other route crosses an obstacle, and no net passes through
// another's terminal or a node that's barred to it. Every net is joined apart from those that are
// listed, which have no tree at all, because there's no way to join them.
pub spec fn is_legal(graph: Graph, nets: [Net], trees: [Tree], unjoined: [Int]) -> Bool {
  rules.keeps_locks(nets, trees)
    and rules.routes_all_it_can(graph, nets, trees)
    and (every net_id in unjoined {
      0 <= net_id < nets.size and not rules.has_route(graph, nets, net_id)
    })
    and (every i in 1..unjoined.size { unjoined[i - 1] < unjoined[i] })
    and every net_id, tree in trees {
      rules.respects_terminals(nets, net_id, tree)
        and rules.avoids_barred(nets[net_id], tree)
        and rules.is_joined(graph, nets[net_id], tree) != unjoined.has(net_id)
        and if unjoined.has(net_id) { tree.nodes.size == 0 }
    }
}

// No node is over capacity.
pub spec fn fits(graph: Graph, trees: [Tree]) -> Bool { crowding.fits(graph, trees) }
