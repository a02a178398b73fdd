// The viewer's hand, and what each tool does to the world as it's dragged.
import shading { Vec2 }
import ../rules/pictures { Picture }
import ../rules/storehouse { Refusal }
import ./linework
import ./tracing { Tracing }
import ./world { World }

pub const brush_radius: F32 = 72

// A drag is followed in steps of this length, so that a quick one misses nothing.
const step_length: F32 = 8

pub type Tool = brush(Picture) | line | shears | storm | storehouse

// `at` is none while the pointer is off the canvas. While it's pressed, `anchor` is where the tool
// last left its mark. `refusal` is why its last press built no storehouse.
pub type Hand {
  pub readonly tool: Tool,
  pub readonly at: Vec2? = none,
  pub readonly anchor: Vec2? = none,
  pub readonly refusal: Refusal? = none,
  tracing: Tracing = Tracing(),
}

pub fn Hand.new(tool: Tool) -> Hand { Hand { tool } }

pub fn Hand.take_up(edit self, tool: Tool) { (@tool, @anchor, @refusal) = (tool, none, none) }

// `building` is the relay whose storehouse is drawn at that place, which depends on the view.
pub fn Hand.press(edit self, edit world: World, at: Vec2, building: Size? = none) {
  (@at, @anchor) = (at, at)
  match @tool {
    :brush(picture) => world.dab(at, brush_radius, picture)
    :line => {
      @tracing = Tracing()
      @anchor = @drag(edit world, linework.site(world.network.chart, at), at)
    }
    :shears => linework.cut(edit world.network.chart, at)
    :storm => world.summon_storm(at)
    :storehouse => @refusal = match building else linework.relay_near(world.network.chart, at) {
      some(relay) => world.network.toggle_storehouse(relay)
      none => :no_relay
    }
  }
}

pub fn Hand.move(edit self, edit world: World, to: Vec2) {
  // A tool works only while it's held down, and moving never presses it.
  claim if old @anchor is none { identical(world, old world) and @anchor is none }

  from = @at else to
  @at = to
  steps = ((to - from).length() / step_length).ceil().to_int_clamped(1, 1000)
  for step in 1..=steps {
    anchor = @anchor else return
    @anchor = @drag(edit world, anchor, from.mix(to, F32(step) / F32(steps)))
  }
}

// Returns the new anchor.
fn Hand.drag(edit self, edit world: World, anchor: Vec2, at: Vec2) -> Vec2 {
  match @tool {
    :brush(picture) if (at - anchor).length() >= brush_radius / 3 =>
      world.dab(at, brush_radius, picture)
    :line => return @tracing.step(edit world.network.chart, anchor, at)
    :shears => linework.cut(edit world.network.chart, at)
    else => return anchor
  }

  at
}

pub fn Hand.lift(edit self, edit world: World) {
  claim @anchor is none
  claim if old @anchor is none { identical(world, old world) }

  if @tool == :line and @anchor is some(anchor) and @at is some(at) {
    @tracing.finish(edit world.network.chart, anchor, at)
  }

  @anchor = none
}

// Gives up any drag, without finishing it.
pub fn Hand.let_go(edit self) { @anchor = none }

// Does the same, and leaves the canvas.
pub fn Hand.withdraw(edit self) { (@at, @anchor) = (none, none) }
