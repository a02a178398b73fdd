const relay_count = 6

type Few = Int where 0 <= it < relay_count
type Ticks = Int where 1 <= it <= 20

// Tries every path that has at most `most_hops` lines.
fn quickest(from: Size, to: [Size], hops: [Hop], bound: Map<Size, Size>, most_hops: Int) -> Int? {
  if to.has(from) { return 0 }
  if most_hops == 0 { return none }
  hops
    .filter(hop => hop.a == from or hop.b == from)
    .map(hop => (hop.a + hop.b - from, hop.ticks))
    .filter(((next, _)) => (bound.get(from) else next) == next)
    .filter_map(((next, ticks)) => ticks + try quickest(next, to, hops, bound, most_hops - 1))
    .min()
}

test "each route is as quick as any path, and its first hop begins such a path" (
  lines: [(Few, Few, Ticks); 7],
) {
  hops = lines.map(((a, b, ticks)) => Hop { a, b, ticks })
  bound = Map.of(lines[..each(0, 2)], ((a, b, _)) => (Size(a), Size(b)))
  goals = List.filled_by(each(1, 2, 3), k => Size(k))
  routes = toward(goals, relay_count, hops, bound: bound)
  for relay in goals.size..relay_count {
    expect routes[relay]?.ticks == quickest(relay, goals, hops, bound, relay_count - 1)
    route = routes[relay] else continue
    expect (bound.get(relay) else route.next) == route.next
    first_hop = route.ticks - (routes[route.next]?.ticks else panic("a dead end"))
    expect hops.has(Hop { a: relay, b: route.next, ticks: first_hop })
      or hops.has(Hop { a: route.next, b: relay, ticks: first_hop })
  }
}
