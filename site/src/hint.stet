// Which shift to suggest while the passes disagree. This sees only what the ship knows.
import ./job { Survey }
import ./profile { Profile }

pub table Way | change: Int {
  slower      | -1
  faster      | 1
}

pub fn helpful_shift(survey: Survey, assumed: Profile) -> Way? {
  if survey.overlap.edges_ride_high() { :slower } else { :faster }
}
