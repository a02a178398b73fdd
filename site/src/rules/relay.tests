const errand = Errand { onward: :line(7), since: 0, deadline: 100 }

test "a thousand requests are forwarded once, and all are answered" {
  var relay = Relay(), forwarded = 0
  for ranch in 0..1000 {
    if relay.hear(:moon, :ranch(ranch), errand) { forwarded += 1 }
  }

  expect forwarded == 1
  expect relay.release(:moon).size == 1000
}

test "a line that asks twice is answered once, and a second answer goes to nobody" {
  var relay = Relay()
  _ = relay.hear(:moon, :relay(3), errand)
  _ = relay.hear(:moon, :ranch(3), errand)
  _ = relay.hear(:moon, :relay(3), errand)
  expect relay.release(:moon) == [:relay(3), :ranch(3)]
  expect relay.release(:moon).is_empty()
}

test "requests for different pictures don't merge" {
  var relay = Relay()
  expect relay.hear(:moon, :ranch(1), errand)
  expect relay.hear(:fish, :ranch(2), errand)
  expect relay.release(:fish) == [:ranch(2)]
  expect relay.release(:sun).is_empty()
}

test "once a wait is over, the next request is forwarded" {
  var relay = Relay()
  _ = relay.hear(:moon, :ranch(1), errand)
  _ = relay.release(:moon)
  expect relay.hear(:moon, :ranch(1), errand)
}
