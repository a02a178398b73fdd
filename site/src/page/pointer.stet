// Turns the pointer's events into orders. The main button or one finger uses the tool, and the
// wheel, another button or two fingers move the view.
import shading { Vec2, vec2 }
import extra/gestures { Motion }
import ./stage

var pointers = gestures.Pointers.new()
var is_steering = false

fn place_of(event: PointerEvent) -> Vec2 { vec2(F32(event.x), F32(event.y)) }

pub fn press(event: PointerEvent) {
  @pointers.press(PointerEvent { ..event, button: 0 })
  @is_steering = event.button != 0 or @pointers.count() > 1
  stage.order(if @is_steering { :withdraw } else { :press(place_of(event)) })
}

pub fn move(event: PointerEvent) {
  motion = @pointers.move(event)
  if not @is_steering {
    stage.order(:move(place_of(event)))
  } else if motion is some(step) {
    steer(step)
  }
}

pub fn lift(event: PointerEvent) {
  @pointers.lift(event)
  @is_steering = @is_steering and @pointers.count() > 0
  stage.order(:lift)
}

pub fn cancel(event: PointerEvent) {
  @pointers.cancel(event)
  @is_steering = @is_steering and @pointers.count() > 0
  stage.order(:withdraw)
}

pub fn turn_wheel(event: PointerEvent) { steer(gestures.wheel(event, always_zooms: true)) }

fn steer(motion: Motion) {
  to = vec2(F32(motion.x), F32(motion.y))
  stage.order(:steer(to - vec2(F32(motion.dx), F32(motion.dy)), to, F32(motion.scale)))
}
