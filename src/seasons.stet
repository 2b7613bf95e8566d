// Counts nests by the season in which they were laid, and by the projects that recorded them.
import time { Date, Month }
import ./history { Nest }
import ./record { Name }

// A season lasts a year from the first day of `first_month`, and goes by the year that it began in.
fn season_of(night: Date, first_month: Month) -> Int {
  if night.month >= first_month { night.year } else { night.year - 1 }
}

pub fn season_name(season: Int, first_month: Month) -> Text {
  if first_month == 1 { "{season}" } else { "{season}/{season + 1}" }
}

// The seasons are in the same order as the nests.
pub fn by_season(nests: [Nest], first_month: Month) -> Map<Int, List<Nest>> {
  nests.group_by(nest => season_of(nest.night, first_month))
}

// Returns each project that recorded any of the nests, with how many, in order of name.
pub fn by_project(nests: [Nest]) -> List<(Name, Size)> {
  projects = Set.of(nests.flat_map(nest => nest.projects)).keys().sorted()
  projects.map(project => (project, nests.count(nest => nest.projects.has(project))))
}
