// One reviewer. Other modules can give them a case only through `take_case`, which charges for it.
import server/store
import ./exposure { Exposure }
import ./records { Record }
import ./terms { Case, Name, Points, ReportId, Verdict }

pub type Languages = List<Name> where it.size <= 20

pub type Rank = regular | senior

// What the administrator sets for a reviewer. With no languages, they're off duty.
pub data Profile { rank: Rank, allowance: Points, languages: Languages }

pub type Subject = report(ReportId) | practice(answer: Verdict)

// The case that a reviewer has in hand. They know it only by its ticket, which is random.
pub data Hold { ticket: Text, ends: Moment, case: Case, subject: Subject }

// How a hold ends.
pub type Ending = verdict(Verdict) | passed | put_back

pub type Reviewer {
  pub profile: Profile,
  pub record: Record = Record {},
  pub readonly exposure: Exposure = Exposure(),
  pub readonly hold: Hold? = none,
}

pub Reviewer is store.Row

pub data ReviewerIndexes { hold_ends: store.Index<Moment> }

pub ReviewerIndexes is store.Indexes<Name, Reviewer> {
  fn add_keys(edit self, _name: Name, reviewer: Reviewer) {
    if reviewer.hold is some(hold) { @hold_ends.add(hold.ends) }
  }
}

pub fn Reviewer.new(profile: Profile) -> Reviewer { Reviewer { profile } }

pub fn Reviewer.can_afford(self, cost: Points, now: Moment) -> Bool {
  @exposure.has_room(cost, @profile.allowance, now)
}

pub fn Reviewer.take_case(edit self, hold: Hold, cost: Points, now: Moment) {
  require @hold is none, @can_afford(cost, now)
  proved require @hold is none, cost == 0 or @exposure.total(now) + cost <= @profile.allowance
  claim identical(self, Reviewer { ..old self, hold, exposure: @exposure })
  claim every time: Moment {
    if now <= time < now + 24h { @exposure.total(time) == (old @exposure).total(time) + cost }
  }

  // allow(slow-guard): it adds up one day's charges, which are about a hundred at most.
  @exposure.charge(cost, @profile.allowance, now)
  @hold = hold
}

pub fn Reviewer.end_hold(edit self) { @hold = none }
