// The builder's dialog for a booked job: what it really cost, whether it's done, and cancelling it.
import calls
import editing { Draft }
import widgets/dialog
import ../../share/direction { isolated, quoted }
import ../../share/job_list { Booking, Job }
import ../../share/money { Currency }
import ../../src/bookings { Outcome }
import ./wording { price }

pub view OutcomeDialog(house_id: Text, job: Job, currency: Currency, on.close) {
  // The form stays open if its booking is cancelled on another device, and the server then says so.
  live booking = job.booking else Booking {}
  live decision = calls.deciding_on(@booking)
  var draft = Draft.of(Outcome { actual_cost: @booking.actual_cost, is_done: @booking.is_done })

  // This is shown in the dialog, since a toast can cover its buttons on a phone.
  var refusal: Text? = none

  action cancel_booking() {
    skip if running

    detail =
      "It will lose any actual cost and reason, and may leave the plan. What it needs stays booked."
    if await dialog.confirm(
      "Cancel the booking of {quoted(job.title)}?",
      detail: detail,
      accept: "Cancel the booking",
      decline: "Keep it",
      is_destructive: true,
    ) {
      await Server.bookings.cancel(house_id, job.id, @decision.seen) catch error {
        @refusal = error.message
        return
      }

      await on.close()
    }
  }

  <dialog.Dialog aria-label="Booked job" on.close={on.close()}>
    <form
      edits={edit @draft}
      key={job.id}
      on.submit={
        await Server.bookings.update(house_id, job.id, form)
        await on.close()
      }
    >
      <hgroup>
        <h2>{isolated(job.title)}</h2><p>"Booked at a quote of {price(job.cost, currency)}."</p>
      </hgroup>
      <div>
        <label>
          "Actual cost" <input inputmode="numeric" value={edit @draft.actual_cost}/>
          <small>"While this is blank, the plan uses the quote."</small>
        </label>
      </div>
      <label><input type="checkbox" checked={edit @draft.is_done}/> "This job is done"</label>
      if @refusal is some(refusal) { <p class="alert danger" role="alert">{refusal}</p> }
      <footer>
        <button type="button" class="ghost danger apart" on.click={cancel_booking()}>
          "Cancel booking…"
        </button>
        <button type="button" on.click={on.close()}>"Close"</button>
        <button class="primary">"Save"</button>
      </footer>
    </form>
  </dialog.Dialog>
}
