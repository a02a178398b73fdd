// Runs the world: it ticks it 60 times a second, draws it on each frame, and tells the page's views
// what to show.
import browser
import gpu
import graphics
import shading { Vec2, vec2 }
import ../paint/painter { Painter }
import ../world/world { World, ticks_per_second }
import ./lens { Lens, room_in }
import ./readout { Caption, Tally }

const tick_ms = 1000.0 / ticks_per_second

pub var has_gpu: Bool? = none
pub var tally = Tally {}
pub var captions: List<Caption> = []
var painter: Painter? = none

// A browser may take its GPU away, as after a long sleep, and then have none for a while.
task find_gpu {
  loop {
    @has_gpu = await gpu.start()
    if @has_gpu == true {
      await gpu.lost()
      (@has_gpu, @painter) = (none, none)
    }

    await sleep(2s)
  }
}

pub fn play(canvas: HTMLCanvasElement) {
  while @has_gpu != true { _ = await Window.next_frame() }
  var world = World(1, room_in(size_of(canvas)))
  var last_frame = await Window.next_frame(), unspent = tick_ms / 4.0
  loop {
    now = await Window.next_frame()

    // Ticks are all the same length. A hidden tab gets no frames, so the gap is limited.
    unspent = min(unspent + now - last_frame, 6.25 * tick_ms)
    last_frame = now
    if @has_gpu != true { continue }
    while unspent >= tick_ms {
      world.tick()
      unspent -= tick_ms
    }

    show(world, Lens { window: size_of(canvas), country: world.country.size }, canvas)
  }
}

fn show(world: World, lens: Lens, canvas: HTMLCanvasElement) {
  graphics.resize_to_display(canvas)
  if @painter?.suits(lens.camera(), canvas) != true {
    @painter = Painter(world, lens.camera(), canvas)
  }

  if @painter is some(painter) { painter.draw(world, canvas) }
  @tally = Tally.of(world)
  @captions = readout.captions(world, lens)
}

fn size_of(canvas: HTMLCanvasElement) -> Vec2 {
  vec2(F32(max(canvas.client_width, 1)), F32(max(canvas.client_height, 1)))
}
