// The page: it ticks the world 60 times a second, and draws it on each frame.
import browser
import gpu
import graphics
import shading { Camera2d, Vec2, vec2 }
import ./lens { Lens, room_in }
import ./paint/painter { Painter }
import ./world/world { World, ticks_per_second }

const tick_ms = 1000.0 / ticks_per_second

var screen: HTMLCanvasElement? = none
var has_gpu: Bool? = none

// A browser may take its GPU away, as after a long sleep, and then have none for a while.
task find_gpu {
  loop {
    @has_gpu = await gpu.start()
    if @has_gpu == true {
      await gpu.lost()
      @has_gpu = none
    }

    await sleep(2s)
  }
}

task play {
  run while @has_gpu == true and @screen is some(canvas)

  var world = World(1, room_in(size_of(canvas))), painter: Painter? = none
  var last_frame = await Window.next_frame(), unspent = tick_ms / 4.0
  loop {
    now = await Window.next_frame()

    // Ticks are all the same length. A hidden tab gets no frames, so the gap is limited.
    unspent = min(unspent + now - last_frame, 6.25 * tick_ms)
    last_frame = now
    while unspent >= tick_ms {
      world.tick()
      unspent -= tick_ms
    }

    graphics.resize_to_display(canvas)
    view = Lens { window: size_of(canvas), country: world.country.size }.camera()
    if painter?.suits(view, canvas) != true { painter = Painter(world, view, canvas) }
    if painter is some(ready) { ready.draw(world, canvas) }
  }
}

fn size_of(canvas: HTMLCanvasElement) -> Vec2 {
  vec2(F32(max(canvas.client_width, 1)), F32(max(canvas.client_height, 1)))
}

view Page() {
  <main>
    <canvas
      role="img"
      aria-label="Canyon country, seen from above."
      on.mount={@screen = element}
    ></canvas>
    if @has_gpu == false { <p>"This page needs WebGPU."</p> }
  </main>
}
