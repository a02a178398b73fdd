// Turns the pointer's events into orders. The main button or one finger uses the tool, and the
// wheel, another button or two fingers move the view.
import shading { Vec2, vec2 }
import extra/gestures { Motion, Pointers }
import ./session { Order }

// A finger may be the first of two, so it doesn't use the tool until it drags or lifts. Till then,
// `landing` is where it came down.
pub type Pointer { pointers: Pointers, is_steering: Bool = false, landing: Vec2? = none }

pub fn Pointer.new() -> Pointer { Pointer { pointers: Pointers.new() } }

fn place_of(event: PointerEvent) -> Vec2 { vec2(F32(event.x), F32(event.y)) }

pub fn Pointer.press(edit self, event: PointerEvent) -> List<Order> {
  @pointers.press(PointerEvent { ..event, button: 0 })
  @is_steering = event.button != 0 or @pointers.count() > 1
  @landing = none
  if @is_steering { return [:withdraw] }
  if not event.touch { return [:press(place_of(event))] }
  @landing = place_of(event)
  [:move(place_of(event))]
}

pub fn Pointer.move(edit self, event: PointerEvent) -> List<Order> {
  motion = @pointers.move(event)
  if @is_steering { return [steer(motion else return [])] }
  if motion is none and @landing is not none { return [] }
  @late_press() + [:move(place_of(event))]
}

pub fn Pointer.lift(edit self, event: PointerEvent) -> List<Order> {
  @pointers.lift(event)
  @is_steering = @is_steering and @pointers.count() > 0
  @late_press() + [:lift]
}

pub fn Pointer.cancel(edit self, event: PointerEvent) -> Order {
  @pointers.cancel(event)
  @is_steering = @is_steering and @pointers.count() > 0
  @landing = none
  :withdraw
}

fn Pointer.late_press(edit self) -> List<Order> { [:press(@landing.take() else return [])] }

pub fn turn_wheel(event: PointerEvent) -> Order { steer(gestures.wheel(event, always_zooms: true)) }

fn steer(motion: Motion) -> Order {
  to = vec2(F32(motion.x), F32(motion.y))
  :steer(to - vec2(F32(motion.dx), F32(motion.dy)), to, F32(motion.scale))
}
