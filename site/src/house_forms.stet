// The forms for a house's name and budget.
import editing { Draft }
import widgets/dialog
import ../../share/money { Currency }
import ../../src/houses { Settings }
import ./layout { Field }

pub view NewHouseDialog(on.close) {
  var draft = Draft<Settings>.blank()

  <dialog.Dialog aria-label="New house" on.close={on.close()}>
    <form
      edits={edit @draft}
      key="new house"
      on.submit={
        _ = await Server.houses.start(form)
        await on.close()
      }
    >
      <hgroup>
        <h2>"A new house"</h2>
        <p>
          "You'll be its builder. You set the jobs and costs, and the family does the choosing."
        </p>
      </hgroup>
      <SettingsFields settings={edit @draft}/>
      <footer>
        <button type="button" on.click={on.close()}>"Cancel"</button>
        <button class="primary">"Start planning"</button>
      </footer>
    </form>
  </dialog.Dialog>
}

view SettingsFields(edit settings: Draft<Settings>) {
  <Field label="Name of the house" value={edit @settings.name} required autocomplete="off"/>
  <div class="field-pair">
    <Field label="Budget" inputmode="numeric" value={edit @settings.budget} required/>
    <label>
      "Currency"
      <select value={edit @settings.currency}>
        for currency in Currency.all { <option value={currency.name}>{currency.label}</option> }
      </select>
    </label>
  </div>
}
