// What a relay does, and sends, when its time is up.
part of relays

pub spec fn Relays.is_due(self, at: Size, picture: Picture, now: Int) -> Bool {
  @errand(at, picture) is some(errand) and errand.deadline <= now
}

pub fn Relays.due_waits(self, now: Int) -> List<(Size, Picture)> {
  // It finds every wait that has reached its deadline, and no other.
  claim every at: Size, picture: Picture { result.has((at, picture)) == @is_due(at, picture, now) }

  var due = List<(Size, Picture)>()
  for at, relay in @by_number {
    invariant every seen: Size, wanted: Picture {
      due.has((seen, wanted)) == (not _rest.has(seen) and @is_due(seen, wanted, now))
    }

    spec earlier = due
    for picture, wait in relay.waits {
      invariant every seen: Size, wanted: Picture {
        due.has((seen, wanted))
          == (earlier.has((seen, wanted))
            or (seen == at and not _rest.has(wanted) and @is_due(at, wanted, now)))
      }

      if wait.errand.deadline <= now { due.push((at, picture)) }
    }
  }

  due
}

// At a source, the deadline is when the picture is ready. Anywhere else, the relay gives up, and
// tests the line that let it down, so that the next try can go another way.
pub fn Relays.meet_deadline(
  edit self,
  at: Size,
  picture: Picture,
  edit chart: Chart,
  now: Int,
) -> List<Message> {
  spec is_source = old @errand(at, picture)?.onward == :source
  spec kind = if is_source { Kind.echo(Origin { made: now }) } else { :regret }

  claim result == copies(kind, picture, at, old @askers(at, picture))
  claim @errand(at, picture) is none and leaves_others(old self, self, at, picture)
  claim @heard == old @heard

  onward = @errand(at, picture)?.onward
  if onward is some(:line(next)) { chart.inspect(at, next) }
  @release(at, picture, if onward == :source { :echo(Origin { made: now }) } else { :regret })
}
