// What the page's tests share. A seed always makes the same world, so a test can make a twin of the
// page's own, and learn from that where to look.
import shading { Vec2, vec2 }
import test_tabs { BrowserTab, TestColor, css, open_blank_tab, wait }
import ../page/lens { Lens, room_in }
import ../page/readout
import ../page/session { Session }
import ../rules/chart { Line }
import ../rules/ledger { Outcome }
import ../rules/pictures { Picture }
import ../world/canyons { river_radius }
import ../world/hand { Hand, Tool }
import ../world/span { Span }
import ../world/trials { laptop, nearest_relay }
import ../world/world { World, ticks_per_second }

pub const question = "Leave this country?"

pub data Visit { tab: BrowserTab, twin: World, lens: Lens }

// A tab that has a GPU, and is about to draw its first frame.
pub fn open_page(size: Vec2 = laptop) -> BrowserTab {
  tab = open_blank_tab()
  tab.add_gpu()
  tab.resize(size.x.to_int_clamped(), size.y.to_int_clamped())
  tab.visit("/")
  tab
}

// The page opens on a busy scene, so this asks for a new country, where nothing has happened yet.
// A test that only reads the page's words is quicker if it isn't drawn.
pub fn Visit.new(is_drawn: Bool = true) -> Visit {
  tab = open_page()
  tab.set_gpu_drawing(false)
  wait(50ms)
  tab.set_gpu_drawing(is_drawn)
  tab.click("New country")
  wait(34ms)
  var twin = World(2, room_in(laptop))
  for _ in 0..2 { twin.tick() }
  Visit { tab, lens: Lens { window: laptop, country: twin.country.size }, twin }
}

// A visit that stays in the first country, and isn't drawn.
pub fn Visit.opening(size: Vec2 = laptop) -> Visit {
  tab = open_page(size: size)
  tab.set_gpu_drawing(false)
  wait(50ms)
  var twin = copy Session.opening(size, :storm).world
  for _ in 0..2 { twin.tick() }
  Visit { tab, lens: Lens { window: size, country: twin.country.size }, twin }
}

// ## Waiting

// Lets time pass, for the page and its twin alike, until the twin is as wanted.
pub fn Visit.wait_until(edit self, is_ready: fn(World) -> Bool) {
  start = @twin.now()
  while not is_ready(@twin) {
    expect @twin.now() < start + 200 * ticks_per_second
    @twin.tick()
  }

  // Drawing in software is slow, so only the last two frames are drawn.
  ms = (@twin.now() - start) * 1000 / ticks_per_second
  @tab.set_gpu_drawing(false)
  @tab.set_frame_rate(12)
  wait(Duration.from_ms(max(ms - 200, 0)))
  @tab.set_frame_rate(60)
  wait(Duration.from_ms(ms.clamp(34, 200) - 34))
  @tab.set_gpu_drawing(true)
  wait(Duration.from_ms(min(ms, 34)))
}

pub fn Visit.wait_for(edit self, ticks: Int) {
  end = @twin.now() + ticks
  @wait_until(world => world.now() == end)
}

// Waits for the page to show the country with this number, and makes that the twin. Where the
// frontier's caption stands tells one from another.
pub fn Visit.expect_country(edit self, seed: Int) {
  wait(50ms)
  @twin = World(seed, room_in(@lens.window))
  expect not @tab.is_visible(question) and @totals().answered == 0
  caption = readout.captions(@twin, @lens)[0]
  box = @tab.bounding_box(css(".caption", text: "No line reaches here"))
  expect (box.y - F64(caption.at.y)).abs() < 1
}

// ## Doing

pub fn Visit.point_at(self, at: Vec2) {
  on_screen = @lens.to_screen(at)
  @tab.point_at(css("canvas"), F64(on_screen.x), F64(on_screen.y))
}

pub fn Visit.click_at(self, at: Vec2) {
  @point_at(at)
  @tab.pointer_down()
  @tab.pointer_up()
  wait(50ms)
}

// The place is on the screen.
pub fn Visit.tap_at(self, x: F64, y: F64) {
  @tab.finger_down(css("canvas"), x, y)
  @tab.finger_up()
  wait(50ms)
}

// Presses the arrows that take the tool from one place to another, 20 pixels at a time.
pub fn Visit.steer_by_keys(self, from: Vec2, to: Vec2) {
  steps = (@lens.to_screen(to) - @lens.to_screen(from)) / 20
  for _ in 0..steps.x.abs().round().to_int_clamped() {
    @tab.press(if steps.x > 0 { "right" } else { "left" })
  }

  for _ in 0..steps.y.abs().round().to_int_clamped() {
    @tab.press(if steps.y > 0 { "down" } else { "up" })
  }

  wait(50ms)
}

// Drags the pointer on the page, and does the same to the twin with the tool that the page should
// be holding.
pub fn Visit.drag(edit self, tool: Tool, from: Vec2, to: Vec2) {
  var hand = Hand(tool)
  hand.press(edit @twin, from, @lens.pixel())
  hand.move(edit @twin, to)
  hand.lift(edit @twin)
  @point_at(from)
  @tab.pointer_down()
  @point_at(to)
  @tab.pointer_up()
}

// Draws a line from the nearest relay to the frontier, whose caption then goes.
pub fn Visit.wire_frontier(edit self) {
  frontier = @twin.country.frontier
  start = nearest_relay(@twin, frontier)
  @tab.click("Draw lines")
  @drag(:line, start, frontier)
}

// The page should be holding Cut lines, for this and the next.
pub fn Visit.cut(edit self, line: Line) {
  middle = Span.of(line, @twin.network.chart).point(0.5)
  @drag(:shears, middle, middle)
}

// Cuts the lines around a picture's source.
pub fn Visit.cut_off(edit self, picture: Picture) {
  chart = copy @twin.network.chart
  for line in chart.lines.filter(line => line.a == chart.sources[picture]) { @cut(line) }
}

// ## Reading the words

pub fn Visit.hint(self) -> Text { @tab.texts(css(".hint"))[0] }

pub fn Visit.says_left(self, count: Int) -> Bool {
  @hint() == "Tap a relay to build or take down a storehouse. {count} left."
}

// The figures along the top of the page.
pub data Figures {
  asked: Int = 0,
  answered: Int = 0,
  expired: Int = 0,
  waiting: Int = 0,
  heard: Int = 0,
  from_copies: Int = 0,
  mean_wait: Text = "–",
}

// Reads each figure by its label.
pub fn Visit.totals(self) -> Figures {
  var shown = Map<Text, Text>()
  figures = @tab.texts(css(".totals dd"))
  for k, label in @tab.texts(css(".totals dt")) { shown[label] = figures[k] }
  Figures {
    asked: number_in(shown["asked"]),
    answered: number_in(shown["answered"]),
    expired: number_in(shown["expired"]),
    waiting: number_in(shown["waiting"]),
    heard: number_in(shown["heard at sources"]),
    from_copies: number_in(shown["from copies"]),
    mean_wait: shown["mean wait"],
  }
}

fn number_in(text: Str) -> Int { text.replace(",", "").to_int() else panic("no number") }

// ## Looking at the picture

pub fn mid_river(world: World) -> Vec2 {
  world.country.canyons
      .filter(reach => reach.from_radius == river_radius)
      .map(reach => reach.from)
      .min_by(at => at.length())
    else panic("no river")
}

// The first ranch whose request ended in this way so many ticks ago.
pub fn ended(world: World, outcome: Outcome, ticks_ago: Int) -> Int? {
  world.households.find_where(household => {
    household.memory is some(last)
      and last.outcome == outcome
      and last.at == world.now() - ticks_ago
  })
}

pub fn Visit.color_at(self, at: Vec2) -> TestColor {
  on_screen = @lens.to_screen(at)
  @tab.color_at(css("canvas"), F64(on_screen.x), F64(on_screen.y))
}

// The colors at a place and a pixel to each side, for finding something thin.
pub fn Visit.colors_near(self, at: Vec2) -> List<TestColor> {
  [vec2(0, 0), vec2(1, 0), vec2(-1, 0), vec2(0, 1), vec2(0, -1)].map(
    step => @color_at(at + step * @lens.pixel())
  )
}

pub fn brightness(color: TestColor) -> Int { (Int(color.r) + color.g + color.b) / 3 }

// Whether a color is bright, and has much the same hue as a picture's.
pub fn has_hue(color: TestColor, picture: Picture) -> Bool {
  hex = picture.hex
  seen = chroma(F32(color.r), F32(color.g), F32(color.b))
  wanted = chroma(F32(hex >> 16), F32((hex >> 8) & 255), F32(hex & 255))
  brightness(color) > 110
    and seen.length() > 25
    and seen.normalize_or_zero().dot(wanted.normalize_or_zero()) > 0.96
}

pub fn is_ashen(color: TestColor) -> Bool {
  brightness(color) > 150 and chroma(F32(color.r), F32(color.g), F32(color.b)).length() < 20
}

fn chroma(r: F32, g: F32, b: F32) -> Vec2 { vec2(r - (g + b) / 2, (g - b) * 0.866) }
