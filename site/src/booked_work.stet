// The part of the plan that no answer can change.
import ../../share/direction { isolated }
import ../../src/plan { Report }
import ./area_icon { AreaIcon }
import ./booking_controls { BookingButton, BookingTask }
import ./booking_marks { BookingNotes, Stage }
import ./change_marks { ChangeMarks }
import ./wording { over_or_under, price }

pub view BookedWork(report: Report, may_book: Bool, on.open: BookingTask) {
  live billed = report.jobs.filter(job => job.booking?.actual_cost is not none)
  live over_quotes = @billed.sum(job => job.charge() - job.cost)

  <div class="stack tight">
    <hgroup><h2>"Booked work"</h2><p>"This is paid for first, whatever anyone answers."</p></hgroup>
    <ol class="list booked">
      for job in report.jobs {
        booking = job.booking else continue
        <li>
          <AreaIcon area={job.area}/>
          <div>
            <strong>{isolated(job.title)}</strong>
            <ChangeMarks poll={report.poll} project={job.id} currency={report.currency}/>
            <BookingNotes job={job} currency={report.currency}/>
          </div>
          <span class="standing">
            <span class="charge number">{price(job.charge(), report.currency)}</span>
            <Stage booking={booking}/>
            if may_book { <BookingButton job={job} on.open={on.open(value)}/> }
          </span>
        </li>
      }
    </ol>
    if not @billed.is_empty() {
      <p class="overrun">
        "In all, the actual costs are {over_or_under(@over_quotes, report.currency)} their quotes."
      </p>
    }
  </div>
}
