// A drag with Draw lines. One that follows a line from end to end mends it, and strings nothing.
// That isn't known until it gets there, so its steps are held back while it may be tracing.
import shading { Vec2 }
import ../rules/chart { Chart }
import ./linework { snap_radius }
import ./span { Span }

// A line that the drag has kept to for so many steps, since it came to the relay `from`.
data Lead { from: Size, to: Size, steps: Int = 0 }

// `traced_to` is the far end of the line that this step has turned out to be tracing.
data Step { at: Vec2, traced_to: Size? = none }

// `anchor` is the place that the drag's next line would start from.
pub type Tracing { pub readonly anchor: Vec2, leads: List<Lead> = [], held: List<Step> = [] }

// The press is the drag's first step.
pub fn Tracing.begin(edit chart: Chart, at: Vec2) -> Tracing {
  var tracing = Tracing { anchor: linework.site(chart, at) }
  tracing.step(edit chart, at)
  tracing
}

pub fn Tracing.step(edit self, edit chart: Chart, at: Vec2) {
  @held.push(Step { at })
  @leads.retain(lead => lead.is_near(chart, at))
  for edit lead in @leads { lead.steps += 1 }
  if linework.relay_near(chart, at) is some(relay) { @arrive(edit chart, relay) }
  @release(edit chart, @leads.map(lead => lead.steps).max() else 0)
}

// Ends the drag, with a relay where it was let go.
pub fn Tracing.finish(edit self, edit chart: Chart, at: Vec2) {
  @release(edit chart, 0)
  linework.string(edit chart, @anchor, at)
}

// A drag may follow the wire's curve, or go straight.
fn Lead.is_near(self, chart: Chart, at: Vec2) -> Bool {
  wire = Span(chart.relays[@from], chart.relays[@to])
  min(wire.distance(at), Span { ..wire, bow: 0 }.distance(at)) <= snap_radius
}

// Mends the lines that the drag has followed to this relay, and watches those that leave it.
fn Tracing.arrive(edit self, edit chart: Chart, relay: Size) {
  for lead in @leads.filter(lead => lead.to == relay) {
    if not chart.carries(:relay(lead.from), :relay(relay)) { chart.join(lead.from, relay) }
    for edit step in @held[max(@held.size - lead.steps, 0)..] { step.traced_to = relay }
  }

  for line in chart.lines.filter(line => line.a == relay or line.b == relay) {
    to = if line.a == relay { line.b } else { line.a }
    if not @leads.any(lead => (lead.from, lead.to) == (relay, to)) {
      @leads.push(Lead { from: relay, to })
    }
  }
}

// Carries out the steps, oldest first, apart from so many that may yet turn out to be tracing.
fn Tracing.release(edit self, edit chart: Chart, undecided: Int) {
  while @held.size > undecided or @held.first()?.traced_to is not none {
    step = @held.remove(0)
    if step.traced_to is some(relay) {
      @anchor = chart.relays[relay]
    } else if linework.is_due(chart, @anchor, step.at) {
      @anchor = linework.string(edit chart, @anchor, step.at)
    }
  }
}
