import ./samples { diamond }

test "a relay heeds a regret only from the relay that it called" {
  var relays = Relays()
  call = Message { kind: :call, picture: :moon, from: :ranch(1), to: :relay(3) }
  expect relays.deliver(3, call, diamond(), 0)
    == [Message { ..call, from: :relay(3), to: :relay(1) }]

  regret = Message { kind: :regret, picture: :moon, from: :relay(1), to: :relay(3) }
  for other in [Stop.relay(2), :relay(4), :ranch(1)] {
    expect relays.deliver(3, Message { ..regret, from: other }, diamond(), 1).is_empty()
    expect relays.askers(3, :moon) == [:ranch(1)]
  }

  expect relays.deliver(3, regret, diamond(), 2)
    == [Message { ..regret, from: :relay(3), to: :ranch(1) }]
}

test "a storehouse doesn't keep an echo that it wasn't awaiting" {
  var relays = Relays()
  expect relays.build(3, diamond()) is none
  echo = Message { kind: :echo(Origin { made: 0 }), picture: :moon, from: :relay(1), to: :relay(3) }
  expect relays.deliver(3, echo, diamond(), 80).is_empty()
  expect relays.copy_at(3, :moon, 80) is none
}
