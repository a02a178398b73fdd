// Which part of the country the window shows.
import shading { Camera2d, Vec2, vec2 }

const closest_zoom: F32 = 5

// `window` is the window's size in CSS pixels, and `country` is the country's in its own units. At
// a `zoom` of 1, all of it shows.
pub data Lens { window: Vec2, country: Vec2, center: Vec2 = Vec2.zero(), zoom: F32 = 1 }

// The part of a window that's clear of the bars along its top and bottom.
pub fn room_in(window: Vec2) -> Vec2 {
  // On a phone, the tools take two rows.
  bars = vec2(24, if window.x < 600 { 220 } else { 150 })
  (window - bars).max(window / 2)
}

// The width of a CSS pixel, in the world's units.
pub fn Lens.pixel(self) -> F32 { (@country / room_in(@window)).max_abs_component() / @zoom }

pub fn Lens.camera(self) -> Camera2d {
  Camera2d { top_left: @to_world(Vec2.zero()), size: @window * @pixel() }
}

pub fn Lens.to_world(self, on_screen: Vec2) -> Vec2 {
  @center + (on_screen - @window / 2) * @pixel()
}

pub fn Lens.to_screen(self, at: Vec2) -> Vec2 { (at - @center) / @pixel() + @window / 2 }

pub fn Lens.shows(self, on_screen: Vec2) -> Bool {
  (on_screen / @window - 0.5).max_abs_component() < 0.5
}

// Zooms, and brings what was at one place on the screen to another. It stops at the country's edge.
pub fn Lens.steer(edit self, from: Vec2, to: Vec2, scale: F32) {
  held = @to_world(from)
  @zoom = (@zoom * scale).clamp(1, closest_zoom)
  farthest = @country / 2 * (1 - 1 / @zoom)
  @center = (@center + held - @to_world(to)).min(farthest).max(farthest * -1)
}

// Pans just far enough that a place is clear of the bars.
pub fn Lens.bring_into_view(edit self, at: Vec2) {
  (on_screen, margin) = (@to_screen(at), (@window - room_in(@window)) / 2)
  @steer(on_screen, on_screen.max(margin).min(@window - margin), 1)
}
