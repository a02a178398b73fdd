// The viewer's hand, and what each tool does to the world as it's dragged.
import shading { Vec2 }
import ../rules/network { Network }
import ../rules/pictures { Picture }
import ../rules/storehouse { Refusal }
import ./facade
import ./linework
import ./tracing { Tracing }
import ./world { World }

pub const brush_radius: F32 = 72

// A drag is followed in steps of this length, so that a quick one misses nothing.
const step_length: F32 = 8

pub type Tool = brush(Picture) | line | shears | storm | storehouse

// All that a tool remembers between its press and its release. A storm or a storehouse is done with
// at the press, so the rest of its drag is `spent`.
pub type Drag = brushing(picture: Picture, last_dab: Vec2) | stringing(Tracing) | cutting | spent

// `at` is none while the pointer is off the canvas, and `drag` is none unless the hand is pressed.
// `refusal` is why its last press built no storehouse.
pub type Hand {
  pub readonly tool: Tool,
  pub readonly at: Vec2? = none,
  pub readonly drag: Drag? = none,
  pub readonly refusal: Refusal? = none,
}

pub fn Hand.new(tool: Tool) -> Hand { Hand { tool } }

// Where the line that's being drawn would start.
pub fn Hand.line_start(self) -> Vec2? {
  if @drag is some(:stringing(tracing)) { tracing.anchor } else { none }
}

pub fn Hand.take_up(edit self, tool: Tool) { (@tool, @drag, @refusal) = (tool, none, none) }

// The relay whose building is drawn at this place, or else the nearest. A press with the Storehouse
// tool, that tool's ring and a storehouse's note all go by this, so they agree.
pub fn relay_meant(network: Network, at: Vec2, css_pixel: F32) -> Size? {
  facade.drawn_at(network, at, css_pixel) else linework.relay_near(network.chart, at)
}

// `css_pixel` is in the world's units. It says how large the buildings are drawn.
pub fn Hand.press(edit self, edit world: World, at: Vec2, css_pixel: F32) {
  @at = at
  @drag = match @tool {
    :brush(picture) => {
      world.dab(at, brush_radius, picture)
      :brushing(picture, at)
    }
    :line => :stringing(Tracing.begin(edit world.network.chart, at))
    :shears => {
      linework.cut(edit world.network.chart, at)
      :cutting
    }
    :storm => {
      world.summon_storm(at)
      :spent
    }
    :storehouse => {
      @refusal = match relay_meant(world.network, at, css_pixel) {
        some(relay) => world.network.toggle_storehouse(relay)
        none => :no_relay
      }

      :spent
    }
  }
}

pub fn Hand.move(edit self, edit world: World, to: Vec2) {
  // A tool works only while it's held down, and moving never presses it.
  claim if old @drag is none { identical(world, old world) and @drag is none }

  from = @at else to
  @at = to
  edit drag = @drag else return
  steps = ((to - from).length() / step_length).ceil().to_int_clamped(1, 1000)
  for step in 1..=steps { drag.step(edit world, from.mix(to, F32(step) / F32(steps))) }
}

fn Drag.step(edit self, edit world: World, at: Vec2) {
  match edit self {
    :brushing(picture, last_dab) => if (at - last_dab).length() >= brush_radius / 3 {
      world.dab(at, brush_radius, picture)
      last_dab = at
    }
    :stringing(tracing) => tracing.step(edit world.network.chart, at)
    :cutting => linework.cut(edit world.network.chart, at)
    :spent => {}
  }
}

pub fn Hand.lift(edit self, edit world: World) {
  claim @drag is none
  claim if old @drag is none { identical(world, old world) }

  if edit @drag is some(:stringing(tracing)) and @at is some(at) {
    tracing.finish(edit world.network.chart, at)
  }

  @drag = none
}

// Gives up any drag, without finishing it.
pub fn Hand.let_go(edit self) { @drag = none }

// Does the same, and leaves the canvas.
pub fn Hand.withdraw(edit self) { (@at, @drag) = (none, none) }
