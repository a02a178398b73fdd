// What one storehouse keeps: copies of the pictures that have passed through it.
import ./pictures { Picture }

// A copy fades this long after the source sent it, wherever it has been since.
pub const keeping_ticks = 60 * 60

pub const most_copies = 3

// `copies` has the tick when the source sent each. One that has faded is never seen again, but it
// stays here until another needs its room.
pub type Storehouse { copies: Map<Picture, Int> = Map() }
  claim @copies.size <= 3

pub fn Storehouse.new() -> Storehouse { Storehouse {} }

// The tick when the source sent the copy that's here, unless there's none or it has faded.
pub fn Storehouse.copy_of(self, picture: Picture, now: Int) -> Int? {
  made = try @copies.get(picture)
  if made > now - keeping_ticks { made } else { none }
}

// Keeps a copy of a picture that its source sent at the tick `made`.
pub fn Storehouse.keep(edit self, picture: Picture, made: Int, now: Int) {
  // It has nothing that it didn't have before, apart from this.
  claim every held, sent in @copies {
    old @copies.get(held) == sent or (held, sent) == (picture, made)
  }

  claim if now >= made + 3600 { identical(self, old self) }

  // Nothing is turned away or thrown out but to leave three that would outlast it.
  claim if now < made + 3600 { is_held_or_outlasted(picture, made, @copies) }
  claim every held, sent in old @copies {
    held == picture or is_held_or_outlasted(held, sent, @copies)
  }

  if made <= now - keeping_ticks { return }
  @copies[picture] = made
  if @copies.size > most_copies {
    first_to_fade =
      @copies.keys().min_by(held => (@copies[held], Int(held))) else panic("no copies")
    @copies.swap_remove(first_to_fade)
  }
}

// Of two that fade together, the one that's later on the toolbar outlasts the other.
spec fn is_held_or_outlasted(picture: Picture, made: Int, copies: Map<Picture, Int>) -> Bool {
  copies.get(picture) == made
    or (copies.size == 3
      and every held, sent in copies { sent > made or (sent == made and Int(held) > Int(picture)) })
}
