import test_tabs { open_tab }
import ./looking { Visit, brightness, has_hue }
import ./world/span { Span }

with test_tabs

test "without a GPU, the page says what it needs" {
  tab = open_tab("/")
  expect tab.is_visible("This page needs WebGPU.")
}

test "the first screen has the land, the river, the sources, the lines, the relays and the ranches" {
  set_time_limit(2m)
  visit = Visit()
  (country, chart) = (visit.twin.country, visit.twin.network.chart)

  ground = visit.color_at(country.frontier + vec2(0, 75))
  expect ground.r > 50 and ground.r > ground.b
  river =
    country.canyons.min_by(reach => reach.from.length() - reach.from_radius * 9) else panic("dry")
  expect visit.color_at(river.from).b > visit.color_at(river.from).r

  for picture, source in chart.sources {
    expect has_hue(visit.color_at(chart.relays[source] + vec2(-20, 10)), picture)
  }

  for line in chart.lines[..4] {
    middle = Span(chart.relays[line.a], chart.relays[line.b]).point(0.5)
    expect visit.colors_near(middle).any(color => color.b > 130)
  }

  for relay in chart.relays[5..9] {
    expect visit.colors_near(relay).any(color => color.b > 150)
    expect visit.colors_near(relay + vec2(0, -2.6)).any(color => brightness(color) < 70)
  }

  for ranch in chart.ranches[996..] {
    expect visit.colors_near(ranch.at + vec2(0, -1.5)).any(color => color.b > 130)
  }
}
