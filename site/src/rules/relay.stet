// What one relay remembers: the pictures that it's awaiting, and who asked for each.
import ./pictures { Picture }

// Somewhere that a signal can start or end. At most one line joins any two stops, so to remember a
// stop is to remember the line that it asked on.
pub type Stop = ranch(Size) | relay(Size)

// Where a relay sends a request: along the line to another relay, to the source that it stands
// beside, or nowhere, if it knows of no way there.
pub type Onward = line(Size) | source | nowhere

// The one request that a relay sent onward. Its times are in ticks.
pub data Errand { onward: Onward, since: Int, deadline: Int }

pub type Wait { pub readonly errand: Errand, pub readonly askers: List<Stop> }
  // Nobody is remembered twice, so nobody can be answered twice.
  claim are_distinct(@askers)
  claim not @askers.is_empty()

pub spec fn are_distinct(stops: [Stop]) -> Bool {
  every later in 0..stops.size {
    every earlier in 0..later { stops[earlier] != stops[later] }
  }
}

pub type Relay { pub readonly waits: Map<Picture, Wait> = Map() }

pub fn Relay.new() -> Relay { Relay {} }

// Those who are waiting here for a picture, in the order that they first asked.
pub fn Relay.askers(self, picture: Picture) -> List<Stop> {
  wait = @waits.get(picture) else return []
  wait.askers
}

// Remembers who asked. Returns true if theirs is the first request, which is the only one to send
// on the errand.
pub fn Relay.hear(edit self, picture: Picture, asker: Stop, errand: Errand) -> Bool {
  spec before = old @askers(picture)

  claim result == not old @waits.has(picture)
  claim @askers(picture) == (if before.has(asker) { before } else { before + [asker] })

  // Those who join a wait can't put off its deadline.
  claim @waits.get(picture)?.errand == (old @waits.get(picture)?.errand else errand)
  claim every other: Picture {
    other == picture or @waits.get(other) == (old @waits).get(other)
  }

  if edit @waits.get(picture) is some(wait) {
    if not wait.askers.has(asker) { wait.askers.push(asker) }
    return false
  }

  @waits[picture] = Wait { errand, askers: [asker] }
  true
}

// Ends the wait for a picture, and returns all who are to be told. It forgets them, so a second
// answer goes to nobody.
pub fn Relay.release(edit self, picture: Picture) -> List<Stop> {
  claim result == old @askers(picture) and are_distinct(result)
  claim not @waits.has(picture)
  claim every other: Picture {
    other == picture or @waits.get(other) == (old @waits).get(other)
  }

  wait = @waits.swap_remove(picture) else return []
  wait.askers
}
