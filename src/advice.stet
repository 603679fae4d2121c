// Works out everything that the crew is told about a survey.
import ./forecast { Forecaster, Trial }
import ./inspection { Entry }
import ./solver { Outcome }
import ./survey { Survey }

pub data Advice {
  untreated: List<List<Outcome>>,  // for each section, in each outlook
  inspections: List<Entry>,
}

pub fn advise(runway: Survey) -> Advice {
  claim every section, runs in result.untreated {
    every run in runs {
      if run.melt is some(melt) {
        inspection.is_listed_by(result.inspections, section, melt.first_hour)
      }
    }
  }

  forecaster = Forecaster(runway)
  untreated = forecaster.run(List.filled_by(runway.sections.size, section => Trial { section }))
  inspections = inspection.list(runway.sections, untreated)
  Advice { untreated, inspections }
}
