// What a press with the Storehouse tool means, and whose note shows there.
import shading { Vec2, vec2 }
import ../paint/storehouses { Building }
import ../world/linework { relay_near }
import ../world/trials { desktop, phone }
import ./readout
import ./session { Session }

// The building's shape, measured by hand from its drawing: the step, the walls, the roof, the tower
// and its cap. Each is a top, a bottom, and half of the width at each.
const parts: List<(F32, F32, F32, F32)> = [
  (19.4, 22.6, 31, 31),
  (-5, 21, 29, 29),
  (-16, -3, 22.7, 34),
  (-27.5, -14.5, 6.5, 6.5),
  (-35, -26.5, 0, 10),
]

fn is_within(building: Building, place: Vec2, margin: F32) -> Bool {
  at = (place - building.at) / building.scale
  parts.any(((top, bottom, upper, lower)) => {
    half_width = upper + (lower - upper) * (at.y - top) / (bottom - top)
    top - margin <= at.y <= bottom + margin and at.x.abs() <= half_width + margin * 1.5
  })
}

fn click(edit session: Session, at: Vec2) {
  session.obey(:press(session.lens.to_screen(at)))
  session.obey(:lift)
}

// A storehouse with four relays drawn close around it. Two of those have storehouses too.
fn crowded(window: Vec2) -> Session {
  var session = Session(1, window, :line)
  middle = session.world.network.chart.relays[9]
  for side in [vec2(38, 0), vec2(-38, 0), vec2(0, 38), vec2(0, -38)] {
    session.obey(:press(session.lens.to_screen(middle + side)))
    session.obey(:move(session.lens.to_screen(middle)))
    session.obey(:lift)
  }

  session.obey(:take_up(:storehouse))
  for side in [Vec2.zero(), vec2(-60, 0), vec2(0, 60)] { click(edit session, middle + side) }
  expect session.storehouse_count() == 3
  session
}

fn standing(session: Session) -> List<Size> { session.world.network.relays.storehouses.keys() }

test "at any zoom, a press on a building takes it down, and any other means the nearest relay" {
  set_time_limit(5m)
  var start = crowded(each(phone, desktop))
  start.obey(:zoom(each(1.0, 1.7, 5.0)))
  (chart, lens) = (start.world.network.chart, start.lens)
  buildings = storehouses.buildings(start.world, lens.pixel())
  for k in 0..41 * 41 {
    at = chart.relays[9] + vec2(F32(k % 41) - 20.3, F32(k / 41) - 20.1) * 4

    // A press on the dark edge might go either way.
    if buildings.any(it => is_within(it, at, 2.5) != is_within(it, at, 0)) { continue }
    pressed = buildings.filter(it => is_within(it, at, 0)).min_by(it => (it.at - at).length())
    meant = pressed?.relay else relay_near(chart, at)

    var session = copy start
    click(edit session, at)
    changed = (standing(start) + standing(session)).filter(
      relay => standing(start).has(relay) != standing(session).has(relay)
    )
    expect changed.first() == meant and changed.size <= 1
    if pressed is some(building) {
      expect readout.note(start.world, lens, at)?.at.x == lens.to_screen(building.at).x
    }
  }
}
