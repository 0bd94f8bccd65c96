import random

fn links_of(ends: [(Int, Int)]) -> List<Link> { ends.map(((from, to)) => Link { from, to }) }

test "a path becomes a tree with its nodes in order" {
  tree = Tree.of_path([4, 2, 7])
  expect tree.nodes == [4, 2, 7] and tree.links == links_of([(4, 2), (2, 7)])
}

expect Tree.of_path([]) == Tree.empty()
expect Tree.of_path([3]).nodes == [3]
expect Tree.of_path([1, 2, 1]) fails NotATree {}

expect Tree.of_links([]) == Tree.empty()
expect Tree.of_links(links_of([(1, 1)])) fails NotATree {}
expect Tree.of_links(links_of([(1, 2), (2, 1)])) fails NotATree {}
expect Tree.of_links(links_of([(1, 2), (3, 4), (4, 5), (5, 3)])) fails NotATree {}

test "a cycle and a gap are both explained" {
  message = "the route has a cycle, or isn't all in one piece"
  expect Tree.of_path([1, 2, 1]) fails e and "{e}" == message
  expect Tree.of_links(links_of([(0, 1), (2, 3)])) fails e and "{e}" == message
}

expect Tree.grown(1, links_of([(2, 3), (1, 2)])) is none

test "hops are counted up and down the tree" {
  tree = Tree.grown(0, links_of([(0, 1), (1, 2), (0, 3), (2, 4), (1, 5)])) else panic("it's a tree")
  expect tree.hops_from(2) == Map.of_pairs([(0, 2), (1, 1), (2, 0), (3, 3), (4, 1), (5, 2)])
}

// Colors the nodes, and merges two colors for each link.
fn form_a_tree(links: [Link]) -> Bool {
  var colors = List.filled_by(5, node => node)
  for link in links {
    (kept, lost) = (colors[link.from], colors[link.to])
    if kept == lost { return false }
    colors = colors.map(color => if color == lost { kept } else { color })
  }

  links.all(link => colors[link.from] == colors[links[0].from])
}

fn undirected(links: [Link]) -> List<(Int, Int)> {
  links.map(link => (min(link.from, link.to), max(link.from, link.to))).sorted()
}

test "links in any order make a tree exactly when they connect without a cycle" {
  for count in 1..=3 {
    for code in 0..25.pow(count) {
      links = List.filled_by(count, i => {
        pair = code / 25.pow(i) % 25
        Link { from: pair / 5, to: pair % 5 }
      })

      if form_a_tree(links) {
        expect undirected(Tree.of_links(links).links) == undirected(links)
      } else {
        expect Tree.of_links(links) fails NotATree {}
      }
    }
  }
}

test "a tree of any size keeps its links, and one more would be refused" (seed: Int, count: u8) {
  var rng = random.new(seed)
  var links = List.filled_by(Int(count) + 1, i => {
    (earlier, later) = (rng.below(i + 1), i + 1)
    if rng.below(2) == 0 {
      Link { from: earlier, to: later }
    } else {
      Link { from: later, to: earlier }
    }
  })

  rng.shuffle(edit links)
  tree = Tree.of_links(links)
  expect undirected(tree.links) == undirected(links)
  expect tree.nodes.sorted() == List.filled_by(links.size + 1, node => node)

  cycle = Link { from: rng.below(links.size + 1), to: rng.below(links.size + 1) }
  links.insert(rng.below(links.size + 1), each(cycle, Link { from: -1, to: -2 }))
  expect Tree.of_links(links) fails NotATree {}
}

test "trimming a tree is the same as plucking loose ends until there are none" (seed: Int) {
  var rng = random.new(seed), numbers = List.filled_by(12, node => node - 2)
  rng.shuffle(edit numbers)
  var links = List.filled_by(rng.below(11), at => {
    Link { from: numbers[at - rng.below(at + 1) / rng.between(1, 4)], to: numbers[at + 1] }
  })

  tree = Tree.grown(numbers[0], links) else panic("each link adds a node")
  terminals = List.filled_by(rng.below(6), _ => numbers[rng.below(12)])
  var nodes = copy tree.nodes
  while nodes.find_where(node => {
    not terminals.has(node) and links.count(link => link.from == node or link.to == node) <= 1
  }) is some(at) {
    loose = nodes.remove(at)
    links.retain(link => link.from != loose and link.to != loose)
  }

  trimmed = tree.trimmed(terminals)
  expect trimmed.nodes == nodes and trimmed.links == links
}

expect Tree.empty().trimmed([1]) == Tree.empty()
