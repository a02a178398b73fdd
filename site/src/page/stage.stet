// Runs the world: it ticks it 60 times a second, draws it on each frame, and tells the page's views
// what to show.
import browser
import gpu
import graphics
import shading { Vec2, vec2 }
import widgets/dialog
import ../paint/painter { Painter }
import ../rules/pictures { Picture }
import ../rules/storehouse { Refusal, most_storehouses }
import ../world/hand { Tool }
import ../world/world { ticks_per_second }
import ./readout { Caption, Note, Tally }
import ./session { Order, Session }

const tick_ms = 1000.0 / ticks_per_second
pub const first_picture = Picture.sun

pub var tool = Tool.brush(first_picture)
pub var is_paused = false
pub var has_gpu: Bool? = none
pub var tally = Tally {}
pub var captions: List<Caption> = []
pub var note: Note? = none
pub var storehouses_left = most_storehouses
pub var refusal: Refusal? = none
var painter: Painter? = none
var orders: List<Order> = []

// The session carries out an order at the next frame.
pub fn order(wanted: Order) {
  if @has_gpu == true { @orders.push(wanted) }
}

pub fn order_each(wanted: [Order]) {
  for one in wanted { order(one) }
}

pub fn take_up(chosen: Tool) {
  @tool = chosen
  @orders.push(:take_up(chosen))
}

pub fn toggle_pause() { @is_paused = not @is_paused }

// The answer is kept even if the GPU is away, or the session would ask again when it came back.
action ask_to_leave() {
  skip if running

  leaves = await dialog.confirm(
    "Leave this country?",
    detail: "Everything that you drew, built or cut will be lost.",
    accept: "New country",
    decline: "Stay",
    is_destructive: true,
  )
  @orders.push(if leaves { :leave } else { :stay })
}

// A browser may take its GPU away, as after a long sleep, and then have none for a while.
task find_gpu {
  loop {
    @has_gpu = await gpu.start()
    if @has_gpu == true {
      await gpu.lost()
      (@has_gpu, @painter) = (none, none)

      // No orders are taken till it's back, so a drag would never hear that it had ended.
      @orders.push(:withdraw)
    }

    await sleep(2s)
  }
}

pub fn play(canvas: HTMLCanvasElement) {
  while @has_gpu != true { _ = await Window.next_frame() }
  var session = Session.opening(size_of(canvas), @tool)
  var last_frame = await Window.next_frame(), unspent = tick_ms / 4.0
  loop {
    now = await Window.next_frame()

    // Ticks are all the same length. A hidden tab gets no frames, so the gap is limited.
    unspent = min(unspent + now - last_frame, 6.25 * tick_ms)
    last_frame = now
    if @has_gpu != true { continue }
    session.resize(size_of(canvas))
    seed = session.seed
    for wanted in replace(edit @orders, []) { session.obey(wanted) }
    if session.seed != seed { @painter = none }
    if session.is_asking { ask_to_leave() }

    while unspent >= tick_ms {
      if not @is_paused { session.tick() }
      unspent -= tick_ms
    }

    show(session, canvas)
  }
}

fn show(session: Session, canvas: HTMLCanvasElement) {
  (world, lens) = (session.world, session.lens)
  graphics.resize_to_display(canvas)
  if @painter is none { @painter = Painter(world, lens.camera(), canvas) }
  if edit @painter is some(painter) {
    painter.aim(world, lens.camera(), canvas)
    painter.draw(world, session.hand, canvas)
  }

  @tally = Tally.of(world)
  @captions = readout.captions(world, lens)
  @note = if session.hand.at is some(at) { readout.note(world, lens, at) } else { none }
  @storehouses_left = most_storehouses - session.storehouse_count()
  @refusal = session.hand.refusal
}

fn size_of(canvas: HTMLCanvasElement) -> Vec2 {
  vec2(F32(max(canvas.client_width, 1)), F32(max(canvas.client_height, 1)))
}
