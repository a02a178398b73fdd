// The ranches' requests, from the tick when each is made to the tick when it ends. The ledger keeps
// the clock, so that no deadline can pass without its noticing.
import ./pictures { Picture }

pub type Patience = Int where it > 0
pub type Outcome = answered | expired

pub data Request { picture: Picture, since: Int, deadline: Int }

// The news that a request is over, for the page to show.
pub data Ending { ranch: Size, picture: Picture, outcome: Outcome }

// The mean wait covers so many of the latest answers. The claim below spells it out, so that a slip
// here fails the proof.
const most_waits = 1000

// A ranch has at most one request open. `news` has the endings of the current tick. Of the requests
// that were answered, `from_copies` counts those whose echo a storehouse started, and `waits` has
// how many ticks the latest ones took. The totals leave out all that ended before they were reset.
//
// `answered_earlier` and `expired_earlier` are the totals without this tick's news. They serve only
// the last two claims, and nothing that's shown depends on them.
pub type Ledger {
  pub readonly now: Int = 0,
  pub readonly open: Map<Size, Request> = Map(),
  pub readonly asked: Int = 0,
  pub readonly answered: Int = 0,
  pub readonly expired: Int = 0,
  pub readonly news: List<Ending> = [],
  pub readonly from_copies: Int = 0,
  pub readonly waits: List<Int> = [],
  answered_earlier: Int = 0,
  expired_earlier: Int = 0,
}
  // The totals match.
  claim @asked == @answered + @expired + @open.size
  claim 0 <= @from_copies <= @answered and @waits.size == min(@answered, 1000)
  claim every method except [close, reset_totals] {
    @from_copies == old @from_copies and @waits == old @waits
  }
  // No request is open at its deadline.
  claim every _, request in @open { @now < request.deadline }
  // None ends without being in the news.
  claim @answered == @answered_earlier + @news.count(ending => ending.outcome == :answered)
  claim @expired == @expired_earlier + @news.count(ending => ending.outcome == :expired)

pub fn Ledger.new() -> Ledger { Ledger {} }

// Opens a request. Returns false, and changes nothing, if the ranch already has one.
pub fn Ledger.ask(edit self, ranch: Size, picture: Picture, patience: Patience) -> Bool {
  claim result == not old @open.has(ranch)
  claim if result {
    @asked == old @asked + 1
      and @open.get(ranch) == Request { picture, since: @now, deadline: @now + patience }
  } else {
    identical(self, old self)
  }

  claim every other, request in old @open { @open.get(other) == request }

  if @open.has(ranch) { return false }
  @open[ranch] = Request { picture, since: @now, deadline: @now + patience }
  @asked += 1
  true
}

// Ends the ranch's request, if it has one open for this picture.
pub fn Ledger.close(
  edit self,
  ranch: Size,
  picture: Picture,
  outcome: Outcome,
  is_copy: Bool = false,
) {
  claim if old @open.get(ranch)?.picture == picture {
    not @open.has(ranch) and @news == old @news + [Ending { ranch, picture, outcome }]
  } else {
    identical(self, old self)
  }

  claim every other, request in old @open { other == ranch or @open.get(other) == request }

  // Only an answer counts as from a copy, or toward the mean wait.
  claim if outcome == :answered
      and old @open.get(ranch) is some(request)
      and request.picture == picture {
    all_waits = old @waits + [@now - request.since]
    @from_copies == old @from_copies + (if is_copy { 1 } else { 0 })
      and @waits == all_waits[all_waits.size - @waits.size..]
  } else {
    @from_copies == old @from_copies and @waits == old @waits
  }

  request = @open.get(ranch) else return
  if request.picture != picture { return }
  waited = @now - request.since
  _ = @open.swap_remove(ranch)
  @news.push(Ending { ranch, picture, outcome })
  match outcome {
    :answered => {
      @answered += 1
      if is_copy { @from_copies += 1 }
      if @waits.size == most_waits { _ = @waits.remove(0) }
      @waits.push(waited)
    }
    :expired => @expired += 1
  }
}

// It's in ticks, and is none until a request has been answered.
pub fn Ledger.mean_wait(self) -> F64? {
  if @waits.is_empty() { none } else { F64(@waits.sum()) / F64(@waits.size) }
}

// Forgets the requests that are over. Those that are open still count as asked, since each will be
// counted when it ends.
pub fn Ledger.reset_totals(edit self) {
  claim @is_fresh() and has_same_requests(old self, self)

  // This tick's news stays, but is no longer in the totals, so these two may go below zero.
  @answered_earlier -= @answered
  @expired_earlier -= @expired
  (@asked, @answered, @expired, @from_copies) = (@open.size, 0, 0, 0)
  @waits.clear()
}

// Whether the totals count the open requests, and nothing that's over.
pub spec fn Ledger.is_fresh(self) -> Bool {
  @asked == @open.size and (@answered, @expired, @from_copies) == (0, 0, 0) and @waits.is_empty()
}

pub spec fn has_same_requests(before: Ledger, after: Ledger) -> Bool {
  after.now == before.now and identical(after.open, before.open) and after.news == before.news
}

// Begins the next tick, whose first news is of the requests that have reached their deadlines.
pub fn Ledger.tick(edit self) {
  claim @now == old @now + 1 and @asked == old @asked and @answered == old @answered
  claim every ranch, request in old @open {
    if request.deadline > @now {
      @open.get(ranch) == request
    } else {
      not @open.has(ranch)
        and @news.has(Ending { ranch, picture: request.picture, outcome: :expired })
    }
  }

  now = @now + 1
  overdue = expiries(@open, now)
  (@answered_earlier, @expired_earlier) = (@answered, @expired)
  @now = now
  @expired += overdue.size
  @news = overdue
  @open.retain((_, request) => request.deadline > now)
}

fn expiries(open: Map<Size, Request>, now: Int) -> List<Ending> {
  claim result.size == open.count((_, request) => request.deadline <= now)

  var endings = List<Ending>()
  for ranch, request in open {
    invariant every seen, earlier in open {
      if not _rest.has(seen) and earlier.deadline <= now {
        endings.has(Ending { ranch: seen, picture: earlier.picture, outcome: :expired })
      }
    }

    if request.deadline <= now {
      endings.push(Ending { ranch, picture: request.picture, outcome: :expired })
    }
  }

  endings
}
