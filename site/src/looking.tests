// What the page's tests share. A seed always makes the same world, so a test can make a twin of the
// page's own, and learn from that where to look.
import shading { Vec2, vec2 }
import test_tabs { BrowserTab, TestColor, css, open_blank_tab, wait }
import ./page/lens { Lens, room_in }
import ./page/session { Session }
import ./rules/pictures { Picture }
import ./world/hand { Hand, Tool }
import ./world/trials { laptop }
import ./world/world { World, ticks_per_second }

pub data Visit { tab: BrowserTab, twin: World, lens: Lens }

// A tab that has a GPU, and is about to draw its first frame.
pub fn open_page(size: Vec2 = laptop) -> BrowserTab {
  tab = open_blank_tab()
  tab.add_gpu()
  tab.resize(size.x.to_int_clamped(), size.y.to_int_clamped())
  tab.visit("/")
  tab
}

// The page opens on a busy scene, so this asks for a new country, where nothing has happened yet.
// A test that only reads the page's words is quicker if it isn't drawn.
pub fn Visit.new(is_drawn: Bool = true) -> Visit {
  tab = open_page()
  tab.set_gpu_drawing(false)
  wait(50ms)
  tab.set_gpu_drawing(is_drawn)
  tab.click("New country")
  wait(34ms)
  var twin = World(2, room_in(laptop))
  for _ in 0..2 { twin.tick() }
  Visit { tab, lens: Lens { window: laptop, country: twin.country.size }, twin }
}

// A visit that stays in the first country, and isn't drawn.
pub fn Visit.opening(size: Vec2 = laptop) -> Visit {
  tab = open_page(size: size)
  tab.set_gpu_drawing(false)
  wait(50ms)
  var twin = copy Session.opening(size, :storm).world
  for _ in 0..2 { twin.tick() }
  Visit { tab, lens: Lens { window: size, country: twin.country.size }, twin }
}

// Lets time pass, for the page and its twin alike, until the twin is as wanted.
pub fn Visit.wait_until(edit self, is_ready: fn(World) -> Bool) {
  start = @twin.now()
  while not is_ready(@twin) {
    expect @twin.now() < start + 200 * ticks_per_second
    @twin.tick()
  }

  // Drawing in software is slow, so only the last two frames are drawn.
  ms = (@twin.now() - start) * 1000 / ticks_per_second
  @tab.set_gpu_drawing(false)
  @tab.set_frame_rate(12)
  wait(Duration.from_ms(max(ms - 200, 0)))
  @tab.set_frame_rate(60)
  wait(Duration.from_ms(ms.clamp(34, 200) - 34))
  @tab.set_gpu_drawing(true)
  wait(Duration.from_ms(min(ms, 34)))
}

pub fn Visit.wait_for(edit self, ticks: Int) {
  end = @twin.now() + ticks
  @wait_until(world => world.now() == end)
}

pub fn Visit.point_at(self, at: Vec2) {
  on_screen = @lens.to_screen(at)
  @tab.point_at(css("canvas"), F64(on_screen.x), F64(on_screen.y))
}

// Drags the pointer on the page, and does the same to the twin with the tool that the page should
// be holding.
pub fn Visit.drag(edit self, tool: Tool, from: Vec2, to: Vec2) {
  var hand = Hand(tool)
  hand.press(edit @twin, from)
  hand.move(edit @twin, to)
  hand.lift(edit @twin)
  @point_at(from)
  @tab.pointer_down()
  @point_at(to)
  @tab.pointer_up()
}

// The figures along the top of the page.
pub data Figures {
  asked: Int = 0,
  answered: Int = 0,
  expired: Int = 0,
  waiting: Int = 0,
  heard: Int = 0,
  from_copies: Int = 0,
  mean_wait: Text = "–",
}

// Reads each figure by its label.
pub fn Visit.totals(self) -> Figures {
  var shown = Map<Text, Text>()
  figures = @tab.texts(css(".totals dd"))
  for k, label in @tab.texts(css(".totals dt")) { shown[label] = figures[k] }
  Figures {
    asked: number_in(shown["asked"]),
    answered: number_in(shown["answered"]),
    expired: number_in(shown["expired"]),
    waiting: number_in(shown["waiting"]),
    heard: number_in(shown["heard at sources"]),
    from_copies: number_in(shown["from copies"]),
    mean_wait: shown["mean wait"],
  }
}

fn number_in(text: Str) -> Int { text.replace(",", "").to_int() else panic("no number") }

pub fn Visit.color_at(self, at: Vec2) -> TestColor {
  on_screen = @lens.to_screen(at)
  @tab.color_at(css("canvas"), F64(on_screen.x), F64(on_screen.y))
}

// The colors at a place and a pixel to each side, for finding something thin.
pub fn Visit.colors_near(self, at: Vec2) -> List<TestColor> {
  [vec2(0, 0), vec2(1, 0), vec2(-1, 0), vec2(0, 1), vec2(0, -1)].map(
    step => @color_at(at + step * @lens.pixel())
  )
}

pub fn brightness(color: TestColor) -> Int { (Int(color.r) + color.g + color.b) / 3 }

// Whether a color is bright, and has much the same hue as a picture's.
pub fn has_hue(color: TestColor, picture: Picture) -> Bool {
  hex = picture.hex
  seen = chroma(F32(color.r), F32(color.g), F32(color.b))
  wanted = chroma(F32(hex >> 16), F32((hex >> 8) & 255), F32(hex & 255))
  brightness(color) > 110
    and seen.length() > 25
    and seen.normalize_or_zero().dot(wanted.normalize_or_zero()) > 0.96
}

pub fn is_ashen(color: TestColor) -> Bool {
  brightness(color) > 150 and chroma(F32(color.r), F32(color.g), F32(color.b)).length() < 20
}

fn chroma(r: F32, g: F32, b: F32) -> Vec2 { vec2(r - (g + b) / 2, (g - b) * 0.866) }
