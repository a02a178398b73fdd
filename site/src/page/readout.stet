// The figures and words that the page shows over the picture.
import shading { Vec2, vec2 }
import ../rules/pictures { Picture }
import ../rules/storehouse { keeping_ticks }
import ../world/flights { crowd, reply_afterglow_ticks }
import ../world/hand { relay_meant }
import ../world/linework { relay_near }
import ../world/world { World, ticks_per_second }
import ./lens { Lens }

// `heard` is how many calls the sources have heard. The rest are about the ranches' requests, and
// `mean_wait` is in ticks.
pub data Tally {
  asked: Int = 0,
  answered: Int = 0,
  expired: Int = 0,
  waiting: Int = 0,
  heard: Int = 0,
  from_copies: Int = 0,
  mean_wait: F64? = none,
}

pub fn Tally.of(world: World) -> Tally {
  ledger = world.network.ledger
  Tally {
    asked: ledger.asked,
    answered: ledger.answered,
    expired: ledger.expired,
    waiting: ledger.open.size,
    heard: world.network.relays.heard,
    from_copies: ledger.from_copies,
    mean_wait: ledger.mean_wait(),
  }
}

pub fn Tally.mean_wait_text(self) -> Text {
  ticks = @mean_wait else return "–"
  "{(ticks / ticks_per_second).to_fixed(1)} s"
}

// In CSS pixels.
const caption_height: F32 = 22

// Words that hang below a place on the screen.
pub data Caption { key name: Text, at: Vec2, text: Text, picture: Picture? = none }

pub fn captions(world: World, lens: Lens) -> List<Caption> {
  chart = world.network.chart
  var found = List<Caption>()
  for picture, source in chart.sources {
    text = source_news(world, picture, source) else continue
    at = beside(chart.relays[source], 44, world, lens)
    found.push(Caption { name: picture.name, at, text, picture })
  }

  if chart.ranches.count(ranch => ranch.home is none) > 5 {
    at = beside(world.country.frontier, 70, world, lens)
    found.push(Caption { name: "frontier", at, text: "No line reaches here" })
  }

  found.filter(caption => lens.shows(caption.at))
}

// A caption hangs below its place. If it would run off the country, and so under the tools, it
// stands above.
fn beside(place: Vec2, gap: F32, world: World, lens: Lens) -> Vec2 {
  height = caption_height * lens.pixel()
  has_room = place.y + gap + height < world.country.size.y / 2
  lens.to_screen(place + vec2(0, if has_room { gap } else { -gap - height }))
}

// What a source is working on, or else what it has just sent.
fn source_news(world: World, picture: Picture, source: Size) -> Text? {
  if world.network.relays.errand(source, picture) is not none {
    return "1 call for {ranches(crowd(world.network, :relay(source), picture))}"
  }

  echoes = world.flights.filter(flight => {
    message = flight.signal.message
    message.kind is :echo(_) and (message.picture, message.from) == (picture, :relay(source))
  })

  latest = try echoes.last()
  served = echoes.filter(echo => echo.signal.sent == latest.signal.sent).sum(echo => echo.crowd)
  if world.now() > latest.signal.sent + reply_afterglow_ticks { return none }
  "1 answer for {ranches(served)}"
}

fn ranches(count: Int) -> Text { count.with_noun("ranch", "ranches") }

// What one relay remembers and keeps, to show while it's pointed at. It never awaits a picture that
// it keeps, so no picture has two rows. The style sheet stands a note over `at`, which is the
// relay's top on the screen. If there's no room there, it hangs under `foot`, where the relay ends.
pub data Note { at: Vec2, foot: F32, heading: Text, rows: List<NoteRow> }
pub data NoteRow { key picture: Picture, text: Text }

pub fn note(world: World, lens: Lens, pointer: Vec2) -> Note? {
  network = world.network

  // A storehouse is bigger than a tower, so its note is found from farther off, and stands higher.
  storehouses = network.relays.storehouses
  number = match relay_meant(network, pointer, lens.pixel()) {
    some(at) if storehouses.has(at) => at
    else => try relay_near(network.chart, pointer, radius: 16 * max(lens.pixel(), 1))
  }

  middle = network.chart.relays[number]
  half_height = vec2(0, if storehouses.has(number) { 20 } else { 0 })
  rows = Picture.all.filter_map(picture => {
    askers = network.relays.askers(number, picture)
    if askers.is_empty() { return none }
    lines = askers.count(asker => asker is :relay(_))
    NoteRow { picture, text: "{picture.title}, for {who(askers.size - lines, lines)}" }
  })

  copies = Picture.all.filter_map(picture => {
    made = try network.relays.copy_at(number, picture, world.now())
    seconds = (made + keeping_ticks - world.now()).ceil_div(ticks_per_second)
    NoteRow { picture, text: "Keeps the {picture.title} for {seconds} s" }
  })

  heading = if rows.is_empty() { "This relay awaits nothing" } else { "This relay awaits" }
  Note {
    at: lens.to_screen(middle - half_height),
    foot: lens.to_screen(middle + half_height).y,
    heading,
    rows: rows + copies,
  }
}

fn who(ranch_count: Int, line_count: Int) -> Text {
  lines = line_count.with_noun("line", "lines")
  match (ranch_count, line_count) {
    (_, 0) => ranches(ranch_count)
    (0, _) => lines
    else => "{ranches(ranch_count)} and {lines}"
  }
}
