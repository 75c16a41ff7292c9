// Adds up the verdicts on a report, and decides where it goes next.
import ./categories { Category }
import ./terms { max_weight, Name, Verdict, Weight }

pub data Opinion { reviewer: Name, verdict: Verdict, weight: Weight }

pub type Route = close(Verdict) | ask_another | escalate

// Whether a verdict would meet the threshold if it had `extra` more weight behind it.
pub spec fn would_meet(
  opinions: [Opinion],
  verdict: Verdict,
  category: Category,
  extra: Int,
) -> Bool {
  behind = opinions.sum(opinion => if opinion.verdict == verdict { opinion.weight } else { 0 })
  total = opinions.sum(opinion => opinion.weight)
  behind + extra >= category.weight and 100 * (behind + extra) >= category.percent * (total + extra)
}

pub spec fn meets_threshold(opinions: [Opinion], verdict: Verdict, category: Category) -> Bool {
  would_meet(opinions, verdict, category, 0)
}

// `passes` is the number of reviewers who were asked and gave no verdict. A report goes to a senior
// as soon as the rest of its panel couldn't settle it, so that they don't see it for nothing.
pub fn route(opinions: [Opinion], passes: Size, category: Category) -> Route {
  claim (result == :close(:keep)) == meets_threshold(opinions, :keep, category)
  claim (result == :close(:remove)) == meets_threshold(opinions, :remove, category)

  spec best = max(category.panel - opinions.size - passes, 0) * max_weight

  claim (result is :escalate)
    == not (would_meet(opinions, :keep, category, best)
      or would_meet(opinions, :remove, category, best))

  // A report never closes against the greater weight, or on a tie, or with nobody behind it.
  claim if result is :close(verdict) {
    opinions.sum(opinion => if opinion.verdict == verdict {
      opinion.weight
    } else {
      -opinion.weight
    }) > 0
  }

  // One person alone can't close a report whose category needs more weight than anyone has.
  claim if result is :close(_) and category.weight > max_weight { opinions.size >= 2 }

  // A report isn't passed around for ever.
  claim if result is :ask_another { opinions.size + passes < category.panel }

  var keep = 0, remove = 0
  for opinion in opinions {
    match opinion.verdict {
      :keep => keep += opinion.weight
      :remove => remove += opinion.weight
    }
  }

  if is_enough(keep, remove, category) { return :close(:keep) }
  if is_enough(remove, keep, category) { return :close(:remove) }

  seats_left = max(category.panel - opinions.size - passes, 0)
  best_lead = max(keep, remove) + seats_left * max_weight
  if is_enough(best_lead, min(keep, remove), category) { :ask_another } else { :escalate }
}

fn is_enough(behind: Int, against: Int, category: Category) -> Bool {
  behind >= category.weight and 100 * behind >= category.percent * (behind + against)
}
