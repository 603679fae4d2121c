// Finds the thinnest cover that would keep each section frozen.
import parallel
import ./forecast { Forecaster, Outcomes }
import ./solver { Outcome }
import ./trials { Trial }
import ./weather { Run }

// Enough sections to fill the solver's lanes, and few enough to share evenly among the cores.
const group_size = 32

// For each section, the fewest layers that keep it frozen in every outlook, if they're there from
// the start. Snow insulates as well as shades, so more isn't always better, and each count is
// tried.
pub fn layers_needed(forecaster: Forecaster, untreated: [Outcomes], room: [Size]) -> List<Size?> {
  var needed: List<Size?> = List.filled(room.size, none)
  var searches = List<Search>()
  for section, runs in untreated {
    if runs.all(run => run.melt is none) {
      needed[section] = 0
    } else if room[section] > 0 {
      searches.push(Search {
        trial: Trial.bare(section).with_layer(0),
        suspect: worst_outlook(runs),
      })
    }
  }

  groups = searches.chunks(group_size).list()
  for frozen in parallel.map(
    groups,
    group => thinnest(forecaster, copy group, room, forecaster.outlook_count()),
  ) {
    for trial in frozen { needed[trial.section] = trial.layer_hours.size }
  }

  needed
}

// One melt rules a cover out, so it's first tried only in the outlook that's likeliest to melt it.
data Search { trial: Trial, suspect: Size, has_passed_suspect: Bool = false }

// Returns the covers that were found.
fn thinnest(
  forecaster: Forecaster,
  take group: List<Search>,
  room: [Size],
  outlooks: Size,
) -> List<Trial> {
  var found = List<Trial>(), searches = group
  while not searches.is_empty() {
    var runs = List<Run>(), tried = List<Size>(), ends = List<Size>()
    for search in searches {
      for outlook in 0..outlooks {
        if (outlook != search.suspect) == search.has_passed_suspect {
          runs.push(forecaster.run_of(search.trial, outlook))
          tried.push(outlook)
        }
      }

      ends.push(runs.size)
    }

    outcomes = solver.simulate(runs)
    var unfinished = List<Search>(), start: Size = 0
    for at, search in searches {
      (own, own_outlooks) = (outcomes[start..ends[at]], tried[start..ends[at]])
      start = ends[at]
      trial = search.trial
      if own.any(run => run.melt is not none) {
        if trial.layer_hours.size == room[trial.section] { continue }
        unfinished.push(Search {
          trial: trial.with_layer(0),
          suspect: own_outlooks[worst_outlook(own)],
        })
      } else if search.has_passed_suspect {
        found.push(trial)
      } else {
        unfinished.push(Search { ..search, has_passed_suspect: true })
      }
    }

    searches = unfinished
  }

  found
}

fn worst_outlook(runs: [Outcome]) -> Size {
  runs.find_max_by(run => run.melt?.total_mm else 0.0) else panic("a survey has an outlook")
}
