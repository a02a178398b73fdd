// Turns the pointer's events into orders. The main button or one finger uses the tool, and the
// wheel, another button or two fingers move the view.
import shading { Vec2, vec2 }
import extra/gestures { Motion, Pointers }
import ./session { Order }

pub type Pointer { pointers: Pointers, is_steering: Bool = false }

pub fn Pointer.new() -> Pointer { Pointer { pointers: Pointers.new() } }

fn place_of(event: PointerEvent) -> Vec2 { vec2(F32(event.x), F32(event.y)) }

pub fn Pointer.press(edit self, event: PointerEvent) -> Order {
  @pointers.press(PointerEvent { ..event, button: 0 })
  @is_steering = event.button != 0 or @pointers.count() > 1
  if @is_steering { :withdraw } else { :press(place_of(event)) }
}

pub fn Pointer.move(edit self, event: PointerEvent) -> Order? {
  motion = @pointers.move(event)
  if @is_steering { steer(try motion) } else { :move(place_of(event)) }
}

pub fn Pointer.lift(edit self, event: PointerEvent) -> Order {
  @pointers.lift(event)
  @is_steering = @is_steering and @pointers.count() > 0
  :lift
}

pub fn Pointer.cancel(edit self, event: PointerEvent) -> Order {
  @pointers.cancel(event)
  @is_steering = @is_steering and @pointers.count() > 0
  :withdraw
}

pub fn turn_wheel(event: PointerEvent) -> Order { steer(gestures.wheel(event, always_zooms: true)) }

fn steer(motion: Motion) -> Order {
  to = vec2(F32(motion.x), F32(motion.y))
  :steer(to - vec2(F32(motion.dx), F32(motion.dy)), to, F32(motion.scale))
}
