// Which part of the country the window shows.
import shading { Camera2d, Vec2, vec2 }

// `window` is the window's size in CSS pixels, and `country` is the country's in its own units.
pub data Lens { window: Vec2, country: Vec2 }

// The part of a window that's clear of the bars along its top and bottom.
pub fn room_in(window: Vec2) -> Vec2 { (window - vec2(24, 150)).max(window / 2) }

// The width of a CSS pixel, in the world's units.
pub fn Lens.pixel(self) -> F32 { (@country / room_in(@window)).max_abs_component() }

pub fn Lens.camera(self) -> Camera2d {
  Camera2d { top_left: @to_world(Vec2.zero()), size: @window * @pixel() }
}

pub fn Lens.to_world(self, on_screen: Vec2) -> Vec2 { (on_screen - @window / 2) * @pixel() }

pub fn Lens.to_screen(self, at: Vec2) -> Vec2 { at / @pixel() + @window / 2 }
