fn leads_to(edges: [Edge], from: Int, to: Int, steps: Int) -> Bool {
  from == to
    or (steps > 0
      and edges.any(edge => edge.from == from and leads_to(edges, edge.to, to, steps - 1)))
}

test "in every graph of four nodes, two share a component just if each leads to the other" {
  set_time_limit(120s)
  possible =
    List.filled_by(16, at => Edge { from: at / 4, to: at % 4 }).filter(edge => edge.from != edge.to)
  for links in 0..1 << possible.size {
    var edges = List<Edge>()
    for at, edge in possible {
      if (links >> at) & 1 == 1 { edges.push(edge) }
    }

    found = Components(4, edges)
    expect found.members.all(nodes => not nodes.is_empty())
    for Edge { from, to } in possible {
      is_mutual = leads_to(edges, from, to, 3) and leads_to(edges, to, from, 3)
      expect (found.positions[from] == found.positions[to]) == is_mutual
    }
  }
}
