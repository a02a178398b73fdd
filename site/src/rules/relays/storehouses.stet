// Which relays have storehouses. ../storehouse.stet has what one of them keeps, and says why the
// claims spell out 3600 and 5.
part of relays

// The tick when the source sent the copy that a relay has, if it's a storehouse and has one.
pub fn Relays.copy_at(self, at: Size, picture: Picture, now: Int) -> Int? {
  claim if result is some(made) { now < made + 3600 }

  (try @storehouses.get(at)).copy_of(picture, now)
}

// Builds an empty storehouse at a relay that has none, or says why it can't.
pub fn Relays.build(edit self, at: Size, chart: Chart) -> Refusal? {
  spec is_source = any _, source in chart.sources { source == at }

  require not @storehouses.has(at)
  claim (result is none) == (not is_source and old @storehouses.size < 5)
  claim @storehouses.has(at) == (result is none)
  claim every picture: Picture, now: Int { @copy_at(at, picture, now) is none }
  claim leaves_other_storehouses(old self, self, at)

  if chart.sources.any((_, source) => source == at) { return :at_source }
  if @storehouses.size == most_storehouses { return :none_left }
  @storehouses[at] = Storehouse()
  none
}

pub fn Relays.take_down(edit self, at: Size) {
  claim not @storehouses.has(at) and leaves_other_storehouses(old self, self, at)

  @storehouses.swap_remove(at)
}

pub spec fn leaves_other_storehouses(before: Relays, after: Relays, at: Size) -> Bool {
  every relay: Size {
    relay == at or after.storehouses.get(relay) == before.storehouses.get(relay)
  }
}
