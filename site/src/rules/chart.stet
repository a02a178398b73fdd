// Where the relays and ranches stand, the lines between them, and the routes along those lines.
import shading { Vec2 }
import ./pictures { Picture }
import ./relay { Stop }
import ./routes { Hop, Route }

// A ranch is wired to a relay by a spur, which can be this long.
pub const reach: F32 = 115

// How far a signal goes in a tick.
const line_speed: F32 = 4.2
const spur_speed: F32 = 1.7

// How long a broken line hangs there, before it's mended or cleared away.
pub const fault_ticks = 30 * 60

// `home` is the relay at the other end of its spur, if there's one in reach.
pub data Ranch { at: Vec2, home: Size? = none }

// A line that's struck by lightning is mended, and one that's cut is cleared away.
pub type Damage = struck | cut

// Routes go on using a broken line until a relay has waited on it in vain, and so knows, or until
// it's cleared away.
pub data Fault { damage: Damage, ticks_left: Int = fault_ticks, is_known: Bool = false }

// `a` is the lower of the two relays' numbers.
pub data Line { a: Size, b: Size, fault: Fault? = none }

pub type Chart {
  pub readonly relays: List<Vec2> = [],
  pub readonly ranches: List<Ranch> = [],
  pub readonly lines: List<Line> = [],
  pub readonly sources: Map<Picture, Size> = Map(),
  routes: Map<Picture, List<Route?>> = Map(),
}

pub fn Chart.new() -> Chart { Chart {} }

// ## Building

// Returns the new relay's number.
pub fn Chart.add_relay(edit self, at: Vec2) -> ignorable Size {
  @relays.push(at)
  @reroute()
  @relays.size - 1
}

pub fn Chart.add_source(edit self, at: Vec2, picture: Picture) -> ignorable Size {
  @sources[picture] = @relays.size
  @add_relay(at)
}

pub fn Chart.add_ranch(edit self, at: Vec2) { @ranches.push(Ranch { at, home: @home_for(at) }) }

// Strings a line between two relays, or mends the one that's there.
pub fn Chart.join(edit self, a: Size, b: Size) {
  require a != b

  match @find_line(a, b) {
    some(line) => @lines[line].fault = none
    none => @lines.push(Line { a: min(a, b), b: max(a, b) })
  }

  @reroute()
}

// The nearest relay in reach, except that one which leads somewhere beats one which doesn't.
fn Chart.home_for(self, at: Vec2) -> Size? {
  var in_reach = List<Size>()
  for relay, place in @relays {
    if (place - at).length() <= reach { in_reach.push(relay) }
  }

  in_reach.min_by(relay => (@is_stranded(relay), (@relays[relay] - at).length()))
}

fn Chart.is_stranded(self, relay: Size) -> Bool {
  Picture.all.all(picture => @route(relay, picture) is none)
}

// ## Faults

// Breaks the line between two relays. Returns false if that changes nothing.
pub fn Chart.damage(edit self, a: Size, b: Size, damage: Damage) -> ignorable Bool {
  edit line = @lines[@find_line(a, b) else return false]
  if line.fault is some(fault) and (fault.damage == :cut or damage == :struck) { return false }
  line.fault = Fault { damage, is_known: line.fault?.is_known == true }
  true
}

// Tests a line that has gone quiet. If it's broken, every route avoids it from now on.
pub fn Chart.inspect(edit self, a: Size, b: Size) {
  line = @find_line(a, b) else return
  edit fault = @lines[line].fault else return
  fault.is_known = true
  @reroute()
}

pub fn Chart.tick(edit self) {
  var has_changed = false
  for edit line in @lines {
    if edit line.fault is some(fault) { fault.ticks_left -= 1 }
    if line.fault?.ticks_left == 0 {
      has_changed = true
      if line.fault?.damage == :struck { line.fault = none }
    }
  }

  if has_changed {
    @lines.retain(line => line.fault?.ticks_left != 0)
    @reroute()
  }
}

// A ranch's home depends on the routes, so both are found afresh.
fn Chart.reroute(edit self) {
  hops = @hops()
  for picture, source in @sources {
    @routes[picture] = routes.toward([source], @relays.size, hops)
  }

  for ranch in 0..@ranches.size { @ranches[ranch].home = @home_for(@ranches[ranch].at) }
}

fn Chart.hops(self) -> List<Hop> {
  @lines
    .filter(line => line.fault?.is_known != true)
    .map(line => Hop { a: line.a, b: line.b, ticks: @travel_ticks(:relay(line.a), :relay(line.b)) })
}

// ## Questions

pub fn Chart.place(self, stop: Stop) -> Vec2 {
  match stop {
    :ranch(ranch) => @ranches[ranch].at
    :relay(relay) => @relays[relay]
  }
}

pub fn Chart.route(self, relay: Size, picture: Picture) -> Route? {
  (try @routes.get(picture))[relay]
}

// The quickest route to any of the goals, on which each relay that's in `bound` sends to the
// neighbor given there.
pub fn Chart.route_to(self, relay: Size, goals: [Size], bound: Map<Size, Size> = Map()) -> Route? {
  if goals.is_empty() { return none }
  routes.toward(goals, @relays.size, @hops(), bound: bound)[relay]
}

// It's at least 2, so that every signal is seen before its halfway mark.
pub fn Chart.travel_ticks(self, from: Stop, to: Stop) -> Int {
  speed = if from is :relay(_) and to is :relay(_) { line_speed } else { spur_speed }
  ((@place(to) - @place(from)).length() / speed).to_int_clamped(2, 1_000_000)
}

// Whether a signal can get across. Spurs never break.
pub fn Chart.carries(self, from: Stop, to: Stop) -> Bool {
  (:relay(a), :relay(b)) = (from, to) else return true
  @find_line(a, b) is some(line) and @lines[line].fault is none
}

fn Chart.find_line(self, a: Size, b: Size) -> Int? {
  @lines.find_where(line => line.a == min(a, b) and line.b == max(a, b))
}
