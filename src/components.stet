// Groups numbered things, such as types or functions, with those that they're mutually defined
// with.
import graph

pub data Edge { from: Size, to: Size }

// Each node is in just one of `members`, and `positions` says which.
pub type Components { pub readonly members: List<List<Size>>, pub readonly positions: List<Size> }
  claim every node, at in @positions { at < @members.size and @members[at].has(node) }
  claim every at, nodes in @members {
    every node in nodes { node < @positions.size and @positions[node] == at }
  }
  claim every nodes in @members {
    every j in 0..nodes.size {
      every i in 0..j { nodes[i] < nodes[j] }
    }
  }

// The nodes are those below `count`. Two share a component if each leads to the other.
pub fn Components.new(count: Size, edges: [Edge]) -> Components {
  claim result.positions.size == count

  // No edge leads to a later component, so no cycle leaves one. The library doesn't claim that, so
  // it's checked here.
  claim every edge in edges {
    edge.from < count
      and edge.to < count
      and result.positions[edge.to] <= result.positions[edge.from]
  }

  nodes: List<Size> = List.filled_by(count, node => node)
  found = graph.strongly_connected_components(nodes, edges.map(edge => (edge.from, edge.to)))
  var positions = List<Size>.filled(count, 0)
  for at, component in found {
    for node in component { positions[node] = at }
  }

  for edge in edges {
    if positions[edge.to] > positions[edge.from] { panic("components are found in order") }
  }

  Components { members: members_of(positions, found.size), positions }
}

fn members_of(positions: [Size], count: Size) -> List<List<Size>> {
  claim every node, at in positions { at < result.size and result[at].has(node) }
  claim every at, nodes in result {
    every node in nodes { node < positions.size and positions[node] == at }
  }

  claim every nodes in result {
    every j in 0..nodes.size {
      every i in 0..j { nodes[i] < nodes[j] }
    }
  }

  var members = List.filled(count, List<Size>())
  for node, at in positions {
    invariant every position, nodes in members {
      every done in nodes { done < node and positions[done] == position }
    }

    members[at].push(node)
  }

  members
}
