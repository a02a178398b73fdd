// One viewer's visit: the world, their view of it, and their hand in it.
import shading { Vec2 }
import ../rules/chart { Line }
import ../rules/network { is_reset }
import ../rules/pictures { Picture }
import ../world/hand { Hand, Tool }
import ../world/world { World }
import ./lens { Lens, room_in }

// What the page's controls can ask for. Places are on the screen. The keys have no place of their
// own, so `nudge`, `press_here` and `zoom` start from wherever the hand is. `stay` and `leave` are
// the answers, if `new_country` has had to ask.
pub type Order =
  | take_up(Tool)
  | press(Vec2)
  | move(Vec2)
  | lift
  | withdraw
  | steer(from: Vec2, to: Vec2, scale: F32)
  | nudge(heading: Vec2)
  | press_here
  | zoom(scale: F32)
  | call_everyone(Picture)
  | reset_totals
  | new_country
  | stay
  | leave

// The page opens this long after every ranch has called, when the echo is on its way.
const opening_ticks = 305

// In CSS pixels. It's short enough that the hand can't step over a relay's note.
const nudge_length: F32 = 20

// `has_own_work` is whether the viewer has strung or cut any line in this country, or built any
// storehouse.
pub type Session {
  pub readonly world: World,
  pub readonly lens: Lens,
  pub readonly hand: Hand,
  pub readonly seed: Int,
  pub readonly is_asking: Bool = false,
  has_own_work: Bool = false,
}
  // Only an order changes the country, or what's known of the viewer's work in it.
  claim every method except [obey, move_on] {
    @seed == old @seed and if old @has_own_work { @has_own_work }
  }

pub fn Session.new(seed: Int, window: Vec2, tool: Tool) -> Session {
  world = World(seed, room_in(window))
  Session { lens: Lens { window, country: world.country.size }, world, hand: Hand(tool), seed }
}

// The first thing that a viewer sees is the whole idea: one answer, fanning out to everyone.
pub fn Session.opening(window: Vec2, tool: Tool) -> Session {
  var session = Session(1, window, tool)
  session.world.call_everyone(:fish)
  for _ in 0..opening_ticks { session.tick() }
  session
}

pub fn Session.resize(edit self, window: Vec2) { @lens.window = window }

pub fn Session.tick(edit self) { @world.tick() }

pub fn Session.obey(edit self, order: Order) {
  spec leaves = if old @is_asking {
    order is :leave
  } else {
    order is :new_country and not old @has_own_work
  }

  // The viewer's work is never lost unless they've been asked, and have said yes.
  claim @seed == old @seed + (if leaves { 1 } else { 0 })
  claim if not leaves and (old @is_asking or order is :new_country | :stay | :leave) {
    identical(@world, old @world)
  }

  // It asks just when there's work to lose, and goes on asking until it's answered.
  claim @has_own_work
    == (not leaves
      and (old @has_own_work
        or @lines() != old @lines()
        or @storehouse_count() != old @storehouse_count()))
  claim @is_asking
    == if old @is_asking {
      order is not (:stay | :leave)
    } else {
      order is :new_country and old @has_own_work
    }

  // Resetting the totals changes only the figures.
  claim if order is :reset_totals and not old @is_asking {
    is_reset(old @world.network, @world.network)
      and @world.differs_only_in_network(old @world)
      and identical(self, Session { ..old self, world: @world })
  }

  (lines, storehouse_count) = (@lines(), @storehouse_count())
  match order {
    :take_up(tool) => @hand.take_up(tool)
    :withdraw => @hand.withdraw()
    :stay => @is_asking = false
    :leave => if @is_asking { return @move_on() }

    // The rest do nothing while it's asking, even if they were given before the question showed.
    _ if @is_asking => {}
    :press(at) => @press(@lens.to_world(at))
    :move(to) => @hand.move(edit @world, @lens.to_world(to))
    :lift => @hand.lift(edit @world)
    :steer(from, to, scale) => @lens.steer(from, to, scale)
    :nudge(heading) => @nudge(heading)
    :press_here => @press(@here())
    :zoom(scale) => @lens.steer(@lens.to_screen(@here()), @lens.to_screen(@here()), scale)
    :call_everyone(picture) => @world.call_everyone(picture)
    :reset_totals => @world.network.reset_totals()
    :new_country if @has_own_work => {
      @hand.let_go()
      @is_asking = true
    }
    :new_country => return @move_on()
  }

  // No time passes during an order, so a line that has changed wasn't struck, mended or cleared.
  if @lines() != lines or @storehouse_count() != storehouse_count { @has_own_work = true }
}

fn Session.press(edit self, at: Vec2) { @hand.press(edit @world, at, @lens.pixel()) }

fn Session.move_on(edit self) { self = Session(@seed + 1, @lens.window, @hand.tool) }

fn Session.lines(self) -> List<Line> { @world.network.chart.lines }

pub fn Session.storehouse_count(self) -> Int { @world.network.relays.storehouses.size }

fn Session.here(self) -> Vec2 { @hand.at else @lens.center }

// The hand stays in the country, and the view goes along with it.
fn Session.nudge(edit self, heading: Vec2) {
  edge = @world.country.size / 2
  to = (@here() + heading * (nudge_length * @lens.pixel())).min(edge).max(edge * -1)
  @hand.move(edit @world, to)
  @lens.bring_into_view(to)
}
