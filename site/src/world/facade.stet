// The shape of a storehouse's building. It's both what's drawn and what can be pressed.
import shading { Vec2, vec2 }
import ../rules/network { Network }
import ./outlines { peak, rounded_box }

// These are measured from the relay, on a building whose scale is 1.
pub const lantern = vec2(0, -21)
pub const edge_width: F32 = 1.3

// `css_pixel` is in the world's units. A building grows as the view shrinks, to be easy to find.
pub fn scale_at(css_pixel: F32) -> F32 { (css_pixel * 0.68).clamp(0.7, 1.2) }

// How far a place is from each part of a building.
pub data Facade { walls: F32, step: F32, roof: F32, tower: F32, cap: F32 }

pub fn Facade.of(at: Vec2) -> Facade {
  Facade {
    walls: rounded_box(at - vec2(0, 8), vec2(29, 13), 1),
    step: rounded_box(at - vec2(0, 21), vec2(31, 1.6), 0.8),
    roof: max(peak(at + vec2(0, 42), 34, 39), -16 - at.y),
    tower: rounded_box(at - lantern, vec2(6.5, 6.5), 0.5),
    cap: peak(at + vec2(0, 35), 10, 8.5),
  }
}

pub fn Facade.outline(self) -> F32 { min(min(min(@walls, @step), min(@roof, @tower)), @cap) }

// The relay whose storehouse is drawn over a place. Where several are, it's the nearest.
pub fn drawn_at(network: Network, place: Vec2, css_pixel: F32) -> Size? {
  relays = network.chart.relays
  network.relays.storehouses.keys()
    .filter(
      relay => Facade.of((place - relays[relay]) / scale_at(css_pixel)).outline() <= edge_width
    )
    .min_by(relay => (place - relays[relay]).length())
}
