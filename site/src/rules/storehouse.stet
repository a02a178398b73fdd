// What one storehouse keeps: copies of the pictures that have passed through it.
import ./pictures { Picture }

// The claims spell these three out, as 3600, 3 and 5, and don't name them. A claim that named one
// would still be proved if it were wrong. So to change one, change its claims too.

// A copy fades this long after the source sent it, wherever it has been since.
pub const keeping_ticks = 60 * 60

pub const most_copies = 3
pub const most_storehouses = 5

// Why a storehouse can't be built.
pub type Refusal = no_relay | at_source | none_left

// `copies` has the tick when the source sent each. One that has faded is never seen again, but it
// stays here until another needs its room.
pub type Storehouse { copies: Map<Picture, Int> = Map() }
  claim @copies.size <= 3

pub fn Storehouse.new() -> Storehouse { Storehouse {} }

// The tick when the source sent the copy that's here, unless there's none or it has faded.
pub fn Storehouse.copy_of(self, picture: Picture, now: Int) -> Int? {
  claim result
    == if @copies.get(picture) is some(sent) and now < sent + 3600 { some(sent) } else { none }

  made = try @copies.get(picture)
  if has_faded(made, now) { none } else { made }
}

// The sum can't overflow, so the claims that ask about a copy hold at every tick.
fn has_faded(made: Int, now: Int) -> Bool { now >= i128(made) + keeping_ticks }

// Keeps a copy of a picture that its source sent at the tick `made`.
pub fn Storehouse.keep(edit self, picture: Picture, made: Int, now: Int) {
  claim is_offered(picture, made, now, old self, self)

  if has_faded(made, now) { return }
  @copies[picture] = made
  if @copies.size > most_copies {
    first_to_fade =
      @copies.keys().min_by(held => (@copies[held], Int(held))) else panic("no copies")
    @copies.swap_remove(first_to_fade)
  }
}

// One that arrives faded isn't kept. Otherwise nothing is gained but that picture, and nothing is
// turned away or thrown out but to leave three that would outlast it.
pub spec fn is_offered(
  picture: Picture,
  made: Int,
  now: Int,
  before: Storehouse,
  after: Storehouse,
) -> Bool {
  if now >= made + 3600 { return after == before }
  is_held_or_outlasted(picture, made, after.copies)
    and (every held, sent in before.copies {
      held == picture or is_held_or_outlasted(held, sent, after.copies)
    })
    and every held, sent in after.copies {
      before.copies.get(held) == sent or (held, sent) == (picture, made)
    }
}

// Of two that fade together, the one that's later on the toolbar outlasts the other.
spec fn is_held_or_outlasted(picture: Picture, made: Int, copies: Map<Picture, Int>) -> Bool {
  copies.get(picture) == made
    or (copies.size == 3
      and every held, sent in copies { sent > made or (sent == made and Int(held) > Int(picture)) })
}
