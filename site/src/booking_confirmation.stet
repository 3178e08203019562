// Shows the builder what booking a job would commit the house to, and asks before doing it.
import calls
import widgets/dialog
import ../../share/direction { isolated, quoted }
import ../../share/money { Currency }
import ../../src/bookings { Confirmation }
import ./wording { price }

pub view ConfirmationDialog(house_id: Text, id: Int, currency: Currency, on.close) {
  live preview = Server.bookings.preview(house_id, id)

  answer = @preview else return

  <dialog.Dialog aria-label="Book a job" on.close={on.close()}>
    if answer is some(confirmation) {
      <ConfirmationForm
        house_id={house_id}
        id={id}
        shown={confirmation}
        currency={currency}
        on.close={on.close()}
      />
    } else {
      <div class="stack">
        <p>"That job has just been booked or removed."</p>
        <button on.click={on.close()}>"Close"</button>
      </div>
    }
  </dialog.Dialog>
}

view ConfirmationForm(house_id: Text, id: Int, shown: Confirmation, currency: Currency, on.close) {
  live decision = calls.deciding_on(shown)
  live title = shown.jobs.first_where(quote => quote.job == id)?.terms.title else ""

  <form
    on.submit={
      if shown.is_essential {
        await Server.bookings.book(house_id, id, @decision.seen, form)
      } else {
        await Server.bookings.book(house_id, id, @decision.seen, "")
      }
      await on.close()
    }
  >
    <hgroup>
      <h2>"Book {quoted(@title)}?"</h2>
      <p>"This fixes the name, kind, prerequisites and price of each job here."</p>
    </hgroup>
    <ul class="list quotes">
      for quote in shown.jobs {
        <li>
          <div>{isolated(quote.terms.title)}</div>
          <span class="number">{price(quote.terms.cost, currency)}</span>
        </li>
      }
      if shown.jobs.size > 1 {
        <li>
          <div><strong>"Total"</strong></div>
          <strong class="number">
            {price(shown.jobs.sum(quote => quote.terms.cost), currency)}
          </strong>
        </li>
      }
    </ul>
    if shown.is_essential {
      <p class="alert warning consequence">
        "It isn't in the plan, so it can only be booked as essential. {consequence(shown, currency)}"
      </p>
      <div>
        <label>
          "Why it's essential" <textarea name="reason"></textarea>
          <small>"Everyone in the house will see this."</small>
        </label>
      </div>
    }
    <footer>
      <button type="button" on.click={on.close()}>"Cancel"</button>
      <button class="primary">"Book it"</button>
    </footer>
  </form>
}

fn consequence(shown: Confirmation, currency: Currency) -> Text {
  if shown.over_budget > 0 {
    return "The booked work would then be {price(shown.over_budget, currency)} over the budget."
  }

  pushing = if shown.pushed_out.is_empty() {
    "It pushes nothing out."
  } else {
    "It pushes out {shown.pushed_out.map(title => isolated(title)).join(", ")}."
  }

  if shown.from_contingency == 0 { return pushing }
  "{pushing} It takes {price(shown.from_contingency, currency)} from the contingency."
}
