import ./graphs { Node }

fn hot_spots(capacities: List<Size>, paths: List<List<Int>>) -> List<HotSpot> {
  graph = Graph(capacities.map(capacity => Node { capacity }), [])
  find_hot_spots(graph, paths.map(path => Tree.of_path(path)))
}

expect hot_spots([], []) == []

test "a node that's exactly full isn't a hot spot" {
  expect hot_spots([1, 2, 1, 0], [[0, 1], [], [2, 1]]) == []
}

test "hot spots come in order of node, each with all of its nets" {
  expect hot_spots([1, 0, 2, 1], [[2, 0], [3, 2], [], [2, 1, 0]]) == [
    HotSpot { node: 0, capacity: 1, nets: [0, 3] },
    HotSpot { node: 1, capacity: 0, nets: [3] },
    HotSpot { node: 2, capacity: 2, nets: [0, 1, 3] },
  ]
}
