import shading { vec2 }
import ../rules/samples { diamond }

// Two ranches beside relay 4 and one beside relay 3 all ask for the Moon.
fn three_askers() -> Network {
  var chart = diamond()
  for at in [vec2(520, 20), vec2(520, -20), vec2(320, 30)] { chart.add_ranch(at) }
  var network = Network(chart)
  for ranch in 0..3 { network.ask(ranch, :moon) }
  network
}

// Every flight that's ever seen, as it was when last seen.
fn watch(edit network: Network) -> List<Flight> {
  var flights = List<Flight>(), seen = Map<Signal, Flight>()
  for _ in 0..1500 {
    network.tick()
    follow(edit flights, network)
    for flight in flights { seen[flight.signal] = flight }
  }

  expect flights.is_empty()
  seen.values()
}

test "an echo's crowd divides as the echo does" {
  var network = three_askers()
  echoes = watch(edit network).filter(flight => flight.signal.message.kind is :echo(_))
  expect echoes.map(flight => flight.crowd) == [3, 3, 1, 2, 1, 1]
}

test "only the flight that meets a break is lost" {
  var network = three_askers()
  network.chart.damage(0, 1, :cut)
  lost = watch(edit network).filter(flight => flight.is_lost)
  expect lost.map(flight => flight.signal.message.from) == [:relay(1)]
}
