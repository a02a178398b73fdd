// Where a relay sends its one call for a picture. Nothing here changes a relay.
//
// A first call is given a `new_errand`, which is decided in this order:
// 1. If the relay `would_deadlock`, it gives up at once. That's when its `quickest` route goes to
//    one who is waiting on it, and it has no `free_route` around all those who are.
// 2. Otherwise it follows its `plan`: to make the picture if it's the source, or else to call along
//    its `route`, or to give up if it has none. The plan also says how long to wait.
//
// There's a `route` just when there's a `quickest`, which goes by the chart and takes no notice of
// the calls that are out. The route is the first of these that there is:
// 1. The quickest, if it leads to the source and already follows those calls.
// 2. The quickest of the routes that do follow them.
// 3. A `free_route`, which follows only the calls that lead back to this relay, and so avoids their
//    senders.
// 4. The quickest after all.
//
// A ranch also looks at its relay's `plan`, to know how long to wait, and asks if it `has_way`,
// before giving up.
part of relays

// ## Plans

fn Relays.new_errand(self, at: Size, picture: Picture, chart: Chart, now: Int) -> Errand {
  (onward, patience) = if @would_deadlock(at, picture, chart, now) {
    (Onward.nowhere, 0)
  } else {
    @plan(at, picture, chart, now)
  }

  Errand { onward, since: now, deadline: now + patience }
}

// Where a relay would send a request, and for how many ticks it would then wait. Patience grows
// faster than the round trip does, so the relay nearest to a break is the first to give up. One
// that knows of no way gives up at once, or it would go on refusing calls after a line reached it.
pub fn Relays.plan(self, relay: Size, picture: Picture, chart: Chart, now: Int) -> (Onward, Int) {
  if chart.sources.get(picture) == relay { return (:source, developing_ticks) }
  route = @route(relay, picture, chart, now) else return (:nowhere, 0)
  (:line(route.next), route.ticks * 9 / 4 + developing_ticks + grace_ticks)
}

// Whether a relay has a copy, or knows of a way to the source or to one.
pub fn Relays.has_way(self, relay: Size, picture: Picture, chart: Chart, now: Int) -> Bool {
  @copy_at(relay, picture, now) is not none or @quickest(relay, picture, chart, now) is not none
}

// ## Routes

// A relay can't take back a call that it has sent, so a route has to follow the calls that are
// already out. Otherwise a new shortcut could turn a call back to the relay that's waiting on it,
// or lead one into a wait that's longer than its sender has allowed for. If a break has left no
// such route, the call takes a free one or else the quickest, where regrets may have cleared the
// way by then.
fn Relays.route(self, relay: Size, picture: Picture, chart: Chart, now: Int) -> Route? {
  quickest = try @quickest(relay, picture, chart, now)
  if @follows_calls(relay, picture, chart) { return quickest }
  chart.route_to(relay, @goals(relay, picture, chart, now), bound: @calls_out(picture))
    else @free_route(relay, picture, chart, now)
    else quickest
}

// A relay's quickest route, whatever calls are out.
pub fn Relays.quickest(self, relay: Size, picture: Picture, chart: Chart, now: Int) -> Route? {
  // No storehouse draws a call away from the source, and an empty one draws none at all.
  claim if chart.route(relay, picture) returns route {
    result == route or (route is none and any at: Size { @copy_at(at, picture, now) is not none })
  }

  chart.route(relay, picture) else chart.route_to(relay, @goals(relay, picture, chart, now))
}

// The quickest route that avoids all who are waiting on the relay.
fn Relays.free_route(self, relay: Size, picture: Picture, chart: Chart, now: Int) -> Route? {
  var called = @calls_out(picture)
  called.retain((at, _) => @leads_back(at, relay, picture, chart, now))
  chart.route_to(relay, @goals(relay, picture, chart, now), bound: called)
}

// The source, if the relay knows of a way there, or else the storehouses that have a copy. Its own
// copy is left out, since that may fade while a ranch's call is on the way.
fn Relays.goals(self, relay: Size, picture: Picture, chart: Chart, now: Int) -> List<Size> {
  claim if chart.route(relay, picture) returns none {
    every at: Size {
      result.has(at) == (at != relay and @copy_at(at, picture, now) is not none)
    }
  }

  if chart.route(relay, picture) is not none { return [chart.sources[picture]] }
  @storehouses.keys().filter(at => at != relay and @copy_at(at, picture, now) is not none)
}

// Each relay that has a call out, and the one that it called.
fn Relays.calls_out(self, picture: Picture) -> Map<Size, Size> {
  var called = Map<Size, Size>()
  for at, _ in @by_number {
    if @errand(at, picture)?.onward is some(:line(next)) { called[at] = next }
  }

  called
}

// Whether the chart has a route to the source that already does, as it will unless the lines have
// just changed.
fn Relays.follows_calls(self, relay: Size, picture: Picture, chart: Chart) -> Bool {
  var at = relay
  while chart.route(at, picture) is some(route) and route.next != at {
    if @errand(at, picture)?.onward is some(:line(next)) and next != route.next { return false }
    at = route.next
  }

  chart.sources.get(picture) == at
}

// ## Who is waiting on whom

// A break can leave a relay no way but back through those who are waiting on it. If it called them,
// they'd all wait until their deadlines, so it gives up at once and their next try goes around.
fn Relays.would_deadlock(self, relay: Size, picture: Picture, chart: Chart, now: Int) -> Bool {
  if chart.sources.get(picture) == relay { return false }
  quickest = @quickest(relay, picture, chart, now) else return false
  @leads_back(quickest.next, relay, picture, chart, now)
    and @free_route(relay, picture, chart, now) is none
}

// Whether one relay is waiting on another, directly or by way of others.
fn Relays.leads_back(
  self,
  start: Size,
  relay: Size,
  picture: Picture,
  chart: Chart,
  now: Int,
) -> Bool {
  claim if result {
    any calls: Size { @reached(start, picture, calls, chart, now) == relay }
  }

  var at = start
  for calls in 0..=@by_number.size {
    invariant @reached(start, picture, calls, chart, now) == at

    if at == relay { return true }
    at = @counting_on(at, picture, chart, now) else return false
  }

  panic("some relays are already waiting on each other")
}

// The relay that this one has called, unless a reply is already on its way or the call was lost.
fn Relays.counting_on(self, at: Size, picture: Picture, chart: Chart, now: Int) -> Size? {
  errand = try @errand(at, picture)
  :line(next) = errand.onward else return none
  is_in_flight = now <= errand.since + chart.travel_ticks(:relay(at), :relay(next))
  if is_in_flight or @askers(next, picture).has(:relay(at)) { next } else { none }
}

// The relay that's found by following so many of the calls that are out. A call that's past due
// counts only while its sender is remembered, and so not once a reply has been sent.
spec fn Relays.reached(
  self,
  start: Size,
  picture: Picture,
  calls: Int,
  chart: Chart,
  now: Int,
) -> Size? {
  if calls <= 0 { return start }
  caller = try @reached(start, picture, calls - 1, chart, now)
  some(Errand { onward: :line(next), since, .. }) = @errand(caller, picture) else return none
  is_on_line = if chart.travel_ticks(:relay(caller), :relay(next)) returns ticks {
    now <= since + ticks
  }

  if is_on_line or @askers(next, picture).has(:relay(caller)) { next } else { none }
}
