// How amounts and lists are written.
import locale
import ../../share/job_list { Job }
import ../../share/money { Currency }

pub fn price(amount: Int, currency: Currency) -> Text {
  locale.money(amount, currency.code, decimals: 0)
}

pub fn titles(jobs: [Job]) -> Text { jobs.map(job => Text(job.title)).join(", ") }
