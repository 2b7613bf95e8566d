// Counts nests by the season in which they were laid, and by the projects that recorded them.
import time { Date, Month }
import ./history { Nest }
import ./record { Name }

// A season lasts a year from the first day of `first_month`, and goes by the year that it began in.
fn season_of(night: Date, first_month: Month) -> Int {
  claim every season: Int { (result == season) == falls_in(night, season, first_month) }

  if night.month >= first_month { night.year } else { night.year - 1 }
}

spec fn falls_in(night: Date, season: Int, first_month: Int) -> Bool {
  months_in = (night.year - season) * 12 + night.month - first_month
  0 <= months_in < 12
}

pub fn season_name(season: Int, first_month: Month) -> Text {
  if first_month == 1 { "{season}" } else { "{season}/{season + 1}" }
}

// The seasons are in the same order as the nests.
pub fn by_season(nests: [Nest], first_month: Month) -> Map<Int, List<Nest>> {
  // **Each nest is in its own season,** and in no other.
  claim every nest in nests {
    any season, _ in result { falls_in(nest.night, season, first_month) }
  }

  claim every season, during in result {
    not during.is_empty()
      and during == nests.filter(nest => falls_in(nest.night, season, first_month))
  }

  nests.group_by(nest => season_of(nest.night, first_month))
}

// Returns each project that recorded any of the nests, with how many, in order of name.
pub fn by_project(nests: [Nest]) -> List<(Name, Size)> {
  claim every share in result {
    share.1 > 0 and share.1 == nests.count(nest => nest.projects.has(share.0))
  }

  claim every nest in nests {
    every project in nest.projects {
      any share in result { share.0 == project }
    }
  }

  claim every j in 0..result.size {
    every i in 0..j { result[i].0 < result[j].0 }
  }

  projects = Set.of(nests.flat_map(nest => nest.projects)).keys().sorted()
  projects.map(project => (project, nests.count(nest => nest.projects.has(project))))
}
