// The builder's button for a job's booking, and the dialog that it opens.
import ../../share/job_list { Job }
import ../../share/money { Currency }
import ./booking_confirmation { ConfirmationDialog }

// Each case has a job's id.
pub type BookingTask = book(Int)

pub view BookingButton(job: Job, on.open: BookingTask) {
  if not job.is_booked() {
    <button class="small no-print" aria-label="Book {job.title}" on.click={on.open(:book(job.id))}>"Book…"</button>
  }
}

// A screen draws this, and not a row, so that it stays open wherever its job goes.
pub view BookingDialog(house_id: Text, opened: BookingTask, currency: Currency, on.close) {
  match opened {
    :book(id) => <ConfirmationDialog house_id={house_id} id={id} currency={currency} on.close={on.close()}/>
  }
}
