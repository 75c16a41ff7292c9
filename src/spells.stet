// A spell is a run of places in the queue during which the clock never went back. Within one, no
// report is overdue before those that are ahead of it, so a search needn't look past the first.
import server/store
import ./reports { Spot }

pub type Spells {
  // The first place of each spell but the first, which starts at 0.
  starts: store.Table<Int, ()> = store.Table(),
  latest: Moment? = none,  // the time of the last spot that was noted
}

pub Spells is store.Tables

pub fn Spells.new() -> Spells { Spells {} }

// Spots have to be noted in the order of their places.
pub fn Spells.note(edit self, spot: Spot) {
  if @latest is some(time) and spot.since < time { @starts.put(spot.place, ()) }
  @latest = spot.since
}

pub fn Spells.has_noted_any(self) -> Bool { @latest is not none }

// The first place of the spell that this place is in.
pub fn Spells.start_of(self, place: Int) -> Int {
  @starts.all().through(place).reversed().limit(1).keys().pop() else 0
}

// The first place of the spell after that, if there is one.
pub fn Spells.start_after(self, place: Int) -> Int? {
  @starts.all().after(place).limit(1).keys().pop()
}
