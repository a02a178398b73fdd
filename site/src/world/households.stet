// What each ranch wants, when it asks, and what last came of it.
import random { Rng }
import ../rules/chart { Chart }
import ../rules/ledger { Ending, Outcome }
import ../rules/network { Network }
import ../rules/pictures { Picture }

// A ranch tries this many times even if it has no way to the source.
const fewest_tries = 3

// How long a ranch admires a picture, or mourns a request, before it will ask again.
pub const admiring_ticks = 200
const mourning_ticks = 80

// `tries` counts those that it has begun since the last craze for the picture came.
pub data Wish { picture: Picture, ask_at: Int, tries: Int = 0 }

// How a ranch's last request ended, and at which tick.
pub data Memory { picture: Picture, outcome: Outcome, at: Int }

pub data Household { wish: Wish? = none, memory: Memory? = none }

// Makes a household want a picture, unless it's still admiring it.
pub fn Household.fancy(edit self, picture: Picture, ask_at: Int) {
  // Whatever it wanted before, it now has all its tries ahead of it.
  claim (@wish?.picture == picture and @wish?.tries == 0)
    or (@memory is some(last)
      and (last.picture, last.outcome) == (picture, :answered)
      and ask_at < last.at + admiring_ticks
      and @wish == old @wish)

  // A try that's already planned comes no sooner, and no later.
  claim if old @wish is some(wish) and wish.picture == picture {
    @wish == Wish { ..wish, tries: 0 }
  }

  if edit @wish is some(wish) and wish.picture == picture {
    wish.tries = 0
    return
  }

  is_admiring = @memory is some(last)
    and (last.picture, last.outcome) == (picture, :answered)
    and ask_at < last.at + admiring_ticks
  if not is_admiring { @wish = Wish { picture, ask_at } }
}

fn Household.learn(edit self, ending: Ending, chart: Chart, now: Int, delay: Int) {
  @memory = Memory { picture: ending.picture, outcome: ending.outcome, at: now }
  wish = @wish else return
  is_same = wish.picture == ending.picture
  gives_up = wish.tries >= fewest_tries and not has_way(chart, ending.ranch, wish.picture)
  @wish = if is_same and (ending.outcome == :answered or gives_up) {
    none
  } else {
    Wish { ..wish, ask_at: now + mourning_ticks + delay }
  }
}

// Whether a ranch's relay has a way to the source, counting only the breaks that are known.
fn has_way(chart: Chart, ranch: Size, picture: Picture) -> Bool {
  chart.ranches[ranch].home is some(home) and chart.route(home, picture) is not none
}

// Gives the households this tick's news, and has those who are ready ask.
pub fn tick(edit households: [Household], edit network: Network, edit rng: Rng) {
  // No ranch gives up on a picture while its relay has a way to the source.
  claim every ranch in 0..households.size {
    keeps_wishing(ranch, (old households)[ranch], households[ranch], old network)
  }

  now = network.now()
  for ending in network.ledger.news {
    households[ending.ranch].learn(ending, network.chart, now, rng.below(30))
  }

  for ranch in 0..households.size {
    if edit households[ranch].wish is some(wish) and wish.ask_at == now {
      if network.ask(ranch, wish.picture) { wish.tries += 1 }
    }
  }
}

// A wish is only dropped if its picture has just come, or there's no known way to the source.
spec fn keeps_wishing(ranch: Size, before: Household, after: Household, network: Network) -> Bool {
  picture = before.wish?.picture else return true
  after.wish?.picture == picture
    or network.ledger.news.has(Ending { ranch, picture, outcome: :answered })
    or if network.chart.ranches.get(ranch)?.home is some(home)
        and network.chart.route(home, picture) returns route {
          route is none
        }
}
