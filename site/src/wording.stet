// How amounts, jobs and places are written.
import locale
import ../../share/direction { isolated }
import ../../share/job_list { Job }
import ../../share/money { Currency }
import ../../src/preferences { Terms }
import ../../src/tally { Place }

pub fn price(amount: Int, currency: Currency) -> Text {
  locale.money(amount, currency.code, decimals: 0)
}

// How an actual cost compares with a quote, given how much more it is.
pub fn over_or_under(over_quote: Int, currency: Currency) -> Text {
  if over_quote == 0 { return "the same as" }
  if over_quote > 0 {
    "{price(over_quote, currency)} over"
  } else {
    "{price(-over_quote, currency)} under"
  }
}

pub fn name_and_cost(terms: Terms, currency: Currency) -> Text {
  "{isolated(terms.title)}, {price(terms.cost, currency)}"
}

pub fn titles(jobs: [Job]) -> Text { jobs.map(job => isolated(job.title)).join(", ") }

pub const not_compared = "Not compared yet"

// Whether the person's answers say anything about where the project goes.
pub fn is_placed(at: Place, project_count: Int) -> Bool { at.best > 1 or at.worst < project_count }

pub fn place(at: Place, project_count: Int) -> Text {
  if at.best == at.worst { return "{at.best}" }
  if is_placed(at, project_count) { "{at.best}–{at.worst}" } else { "?" }
}
