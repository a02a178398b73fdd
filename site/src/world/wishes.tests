// Holds the ranches to the rule for trying again, among many breaks. It knows which crazes came,
// and sees the lines and the ledger, but never a wish or a route.
import random { Rng }
import shading { vec2 }
import ../rules/audit { Auditor }
import ../rules/chart { Chart }
import ../rules/ledger { Ending }
import ../rules/network { Network }
import ../rules/pictures { Picture }
import ./households { Household }

const relay_count = 9

// The next try is due between the ticks `earliest` and `latest`.
type Want { picture: Picture, earliest: Int, latest: Int, tries: Int = 0 }

// `admiring` has the picture that each ranch has just been sent, and the tick when it came.
type Valley {
  network: Network,
  households: List<Household>,
  wants: Map<Size, Want> = Map(),
  admiring: Map<Size, (Picture, Int)> = Map(),
  auditor: Auditor = Auditor(),
  rng: Rng,
}

// Each relay has a ranch beside it, and one more ranch is out of reach.
fn Valley.new(seed: Int) -> Valley {
  var chart = Chart(), rng = random.new(seed)
  places = List.filled_by(relay_count, k => vec2(F32(k % 3), F32(k / 3)) * 150)
  chart.add_source(places[0], :moon)
  chart.add_source(places[1], :fish)
  for place in places[2..] { chart.add_relay(place) }
  for a in 0..relay_count {
    for b in 0..a {
      if rng.chance(0.5) { chart.join(a, b) }
    }
  }

  for place in places { chart.add_ranch(place + vec2(45, 0)) }
  chart.add_ranch(vec2(900, 0))
  Valley { network: Network(chart), households: List.filled(relay_count + 1, Household {}), rng }
}

fn Valley.craze(edit self, ranch: Size, picture: Picture) {
  ask_at = @network.now() + @rng.between(1, 20)
  @households[ranch].fancy(picture, ask_at)
  if edit @wants.get(ranch) is some(want) and want.picture == picture {
    want.tries = 0
    return
  }

  if @admiring.get(ranch) is some((admired, at)) and admired == picture and ask_at < at + 200 {
    return
  }

  @wants[ranch] = Want { picture, earliest: ask_at, latest: ask_at }
}

fn Valley.tick(edit self) {
  @network.tick()
  households.tick(edit @households, edit @network, edit @rng)
  @auditor.watch(@network)
  for ending in copy @network.ledger.news { @watch_ending(ending) }

  // A ranch asks when its try is due, and at no other time.
  now = @network.now()
  for ranch, request in @network.ledger.open {
    if request.since != now { continue }
    edit want = @wants.get(ranch) else panic("a ranch asked for what it doesn't want")
    expect request.picture == want.picture and want.earliest <= now <= want.latest
    want.tries += 1
  }

  expect @wants.all((ranch, want) => @network.ledger.open.has(ranch) or now < want.latest)
}

fn Valley.watch_ending(edit self, ending: Ending) {
  Ending { ranch, picture, outcome } = ending
  now = @network.now()
  _ = @admiring.swap_remove(ranch)
  if outcome == :answered { @admiring[ranch] = (picture, now) }

  want = @wants.swap_remove(ranch) else return
  tries_again = want.tries < 3 or @has_known_way(ranch, picture)
  if want.picture != picture or (outcome == :expired and tries_again) {
    @wants[ranch] = Want { ..want, earliest: now + 80, latest: now + 109 }
  }
}

fn Valley.has_known_way(self, ranch: Size, picture: Picture) -> Bool {
  chart = @network.chart
  var reached = Set.of([chart.ranches[ranch].home else return false])
  for _ in chart.relays {
    for line in chart.lines.filter(it => it.fault?.is_known != true) {
      if reached.has(line.a) { reached.add(line.b) }
      if reached.has(line.b) { reached.add(line.a) }
    }
  }

  reached.has(chart.sources[picture]) or @auditor.keepers(picture).any(at => reached.has(at))
}

fn Valley.meddle(edit self) {
  for _ in 0..@rng.below(4) {
    @craze(@rng.below(relay_count + 1), if @rng.chance(0.7) { :moon } else { :fish })
  }

  for _ in 0..@rng.below(6) {
    damage = if @rng.chance(0.5) { chart.Damage.cut } else { :struck }
    @network.chart.damage(@rng.below(relay_count), @rng.below(relay_count), damage)
  }

  (a, b) = (@rng.below(relay_count), @rng.below(relay_count))
  if a != b and @rng.chance(0.5) { @network.chart.join(a, b) }
}

fn Valley.cut_off(edit self, picture: Picture) {
  for relay in 0..relay_count {
    @network.chart.damage(@network.chart.sources[picture], relay, :cut)
  }
}

test "a ranch tries again just when it should, and in the end has its picture or gives up" (
  seed: u16,
) {
  set_time_limit(3m)
  var valley = Valley(seed)
  has_storehouses = each(false, true)
  for round in 0..20 {
    valley.meddle()
    if has_storehouses {
      valley.network.toggle_storehouse(valley.rng.below(relay_count))
      if round % 5 == 4 { valley.cut_off(:moon) }
      valley.tick()
    }

    for _ in 0..valley.rng.below(200) { valley.tick() }
  }

  last_tick = valley.network.now() + 120 * 60
  while not (valley.auditor.is_content() and valley.wants.is_empty()) {
    expect valley.network.now() < last_tick
    valley.tick()
  }

  ledger = valley.network.ledger
  expect valley.households.all(household => household.wish is none)
  expect ledger.asked == ledger.answered + ledger.expired
}
