// How much distressing material one person has been handed lately.
import server/store
import ./terms { Points }

const window = 24h

// Charges that end in the same quarter of an hour are merged, which keeps the list short. They're
// rounded up, so points come back a little late and never early.
const step = 15m

data Charge { ends: Moment, points: Points }

pub type Exposure { charges: List<Charge> = [] }

pub Exposure is store.Row

pub fn Exposure.new() -> Exposure {
  claim every time: Moment { result.total(time) == 0 }

  Exposure {}
}

// What `spent` returns, for claims. Its arithmetic is exact, so it has a value for any list.
pub spec fn Exposure.total(self, now: Moment) -> Int {
  @charges.sum(charge => if now < charge.ends { charge.points } else { 0 })
}

pub fn Exposure.spent(self, now: Moment) -> Int {
  claim result == @total(now)

  @charges.sum(charge => if now < charge.ends { charge.points } else { 0 })
}

// A case that isn't distressing always fits, even after an allowance has been lowered.
pub fn Exposure.has_room(self, cost: Points, allowance: Points, now: Moment) -> Bool {
  claim result == (cost == 0 or @total(now) + cost <= allowance)

  cost == 0 or cost <= allowance - @spent(now)
}

pub fn Exposure.charge(edit self, cost: Points, allowance: Points, now: Moment) {
  require @has_room(cost, allowance, now)
  proved require cost == 0 or @total(now) + cost <= allowance

  // The whole cost counts for the next 24 hours, and nothing earlier is forgotten in that time.
  claim every time: Moment {
    if now <= time < now + 24h { @total(time) == (old self).total(time) + cost }
  }

  if cost == 0 { return }
  @charges.retain(charge => now < charge.ends)
  ends = (now + window).round_up(step)
  if @charges.last() is some(last) and last.ends == ends {
    @charges[@charges.size - 1].points += cost
  } else {
    @charges.push(Charge { ends, points: cost })
  }
}
