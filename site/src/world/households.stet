// What each ranch wants, when it asks, and what last came of it.
import random { Rng }
import ../rules/ledger { Ending, Outcome }
import ../rules/network { Network }
import ../rules/pictures { Picture }

// A ranch tries this many times even if it has no way to its picture.
const fewest_tries = 3

// How long a ranch admires a picture, or mourns a request, before it will ask again.
pub const admiring_ticks = 200
const mourning_ticks = 80

// `tries` counts those that it has begun since the last craze for the picture came.
pub data Wish { picture: Picture, ask_at: Int, tries: Int = 0 }

// How a ranch's last request ended, and at which tick.
pub data Memory { picture: Picture, outcome: Outcome, at: Int }

pub data Household { wish: Wish? = none, memory: Memory? = none }

// Makes a household want a picture, unless it's still admiring it.
pub fn Household.fancy(edit self, picture: Picture, ask_at: Int) {
  // Whatever it wanted before, it now has all its tries ahead of it.
  claim (@wish?.picture == picture and @wish?.tries == 0)
    or (@memory is some(last)
      and (last.picture, last.outcome) == (picture, :answered)
      and ask_at < last.at + admiring_ticks
      and @wish == old @wish)

  // A try that's already planned comes no sooner, and no later.
  claim if old @wish is some(wish) and wish.picture == picture {
    @wish == Wish { ..wish, tries: 0 }
  }

  if edit @wish is some(wish) and wish.picture == picture {
    wish.tries = 0
    return
  }

  is_admiring = @memory is some(last)
    and (last.picture, last.outcome) == (picture, :answered)
    and ask_at < last.at + admiring_ticks
  if not is_admiring { @wish = Wish { picture, ask_at } }
}

fn Household.learn(edit self, ending: Ending, network: Network, delay: Int) {
  now = network.now()
  @memory = Memory { picture: ending.picture, outcome: ending.outcome, at: now }
  wish = @wish else return
  is_same = wish.picture == ending.picture
  gives_up = wish.tries >= fewest_tries and not has_way(network, ending.ranch, wish.picture)
  @wish = if is_same and (ending.outcome == :answered or gives_up) {
    none
  } else {
    Wish { ..wish, ask_at: now + mourning_ticks + delay }
  }
}

// Whether a ranch's relay has a way to the source or a copy, counting only the known breaks.
fn has_way(network: Network, ranch: Size, picture: Picture) -> Bool {
  home = network.chart.ranches[ranch].home else return false
  network.relays.has_way(home, picture, network.chart, network.now())
}

// Gives the households this tick's news, and has those who are ready ask.
pub fn tick(edit households: [Household], edit network: Network, edit rng: Rng) {
  // No ranch gives up on a picture while its relay has a way to the source or to a copy.
  claim every ranch in 0..households.size {
    keeps_wishing(ranch, (old households)[ranch], households[ranch], old network)
  }

  now = network.now()
  for ending in network.ledger.news {
    households[ending.ranch].learn(ending, network, rng.below(30))
  }

  for ranch in 0..households.size {
    if edit households[ranch].wish is some(wish) and wish.ask_at == now {
      if network.ask(ranch, wish.picture) { wish.tries += 1 }
    }
  }
}

// A wish is only dropped if its picture has just come, or there's no known way to the source or to
// a copy.
spec fn keeps_wishing(ranch: Size, before: Household, after: Household, network: Network) -> Bool {
  picture = before.wish?.picture else return true
  after.wish?.picture == picture
    or network.ledger.news.has(Ending { ranch, picture, outcome: :answered })
    or if network.chart.ranches.get(ranch)?.home is some(home) {
      (chart, relays, now) = (network.chart, network.relays, network.now())
      (if chart.route(home, picture) returns route { route is none })
        and (if relays.quickest(home, picture, chart, now) returns route { route is none })
        and relays.copy_at(home, picture, now) is none
    }
}
