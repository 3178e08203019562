// What's said about a booked job, wherever it's listed.
import ../../share/direction { isolated }
import ../../share/job_list { Booking, Job }
import ../../share/money { Currency }
import ./wording { over_or_under, price }

pub view Stage(booking: Booking) {
  if booking.is_done {
    <span class="badge success stage">"Done"</span>
  } else {
    <span class="badge primary stage">"Booked"</span>
  }
}

pub view BookingNotes(job: Job, currency: Currency) {
  if job.booking?.reason is some(reason) {
    <small class="essential"><span class="warning">"Essential:"</span>" "{isolated(reason)}</small>
  }
  if job.booking?.actual_cost is some(actual) {
    <small class="against-quote">
      "Actual cost {price(actual, currency)}, {over_or_under(actual - job.cost, currency)} its quote of {price(job.cost, currency)}."
    </small>
  }
}
