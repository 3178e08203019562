// The builder's button for a job's booking, and the dialog that it opens.
import ../../share/job_list { Job }
import ../../share/money { Currency }
import ./booking_confirmation { ConfirmationDialog }
import ./outcome_dialog { OutcomeDialog }

// Each case has a job's id.
pub type BookingTask = book(Int) | update(Int)

pub view BookingButton(job: Job, on.open: BookingTask) {
  if job.is_booked() {
    <button
      class="link no-print"
      aria-label="Update {job.title}"
      on.click={on.open(:update(job.id))}
    >
      "Update…"
    </button>
  } else {
    <button class="link no-print" aria-label="Book {job.title}" on.click={on.open(:book(job.id))}>
      "Book…"
    </button>
  }
}

// A screen draws this, and not a row, so that it stays open wherever its job goes.
pub view BookingDialog(
  house_id: Text,
  jobs: [Job],
  opened: BookingTask,
  currency: Currency,
  on.close,
) {
  match opened {
    :update(id) => if jobs.first_where(job => job.id == id) is some(job) {
      <OutcomeDialog house_id={house_id} job={job} currency={currency} on.close={on.close()}/>
    }
    :book(id) => <ConfirmationDialog
      house_id={house_id}
      id={id}
      currency={currency}
      on.close={on.close()}
    />
  }
}
