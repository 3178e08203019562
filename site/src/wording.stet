// How amounts, lists and places are written.
import locale
import ../../share/job_list { Job }
import ../../share/money { Currency }
import ../../src/tally { Place }

pub fn price(amount: Int, currency: Currency) -> Text {
  locale.money(amount, currency.code, decimals: 0)
}

pub fn titles(jobs: [Job]) -> Text { jobs.map(job => Text(job.title)).join(", ") }

pub const not_compared = "Not compared yet"

// Whether the person's answers say anything about where the project goes.
pub fn is_placed(at: Place, project_count: Int) -> Bool { at.best > 1 or at.worst < project_count }

pub fn place(at: Place, project_count: Int) -> Text {
  if at.best == at.worst { return "{at.best}" }
  if is_placed(at, project_count) { "{at.best}–{at.worst}" } else { "?" }
}
