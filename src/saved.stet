// An event's roster, as rows.
import sql { Row }
import ./roster { Bib, Chip, Fitting, Runner, RunnerId }

pub data RunnerRow is Row { event_id: Int, id: RunnerId, runner: Runner }
pub data BibRow is Row { event_id: Int, bib: Bib, runner_id: RunnerId }
pub data ChipRow is Row { event_id: Int, chip: Chip, fitting: Fitting }
