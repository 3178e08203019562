// The forms for a house's name, budget and contingency.
import editing { Draft }
import router
import widgets/dialog
import ../../share/direction { isolated }
import ../../share/money { Currency }
import ../../src/houses { Settings }
import ./fields { Field, TextField }

pub view NewHouseDialog(on.close) {
  var draft = Draft<Settings>.blank()

  <dialog.Dialog aria-label="New house" on.close={on.close()}>
    <form
      edits={edit @draft}
      key="new house"
      on.submit={
        id = await Server.houses.start(form)
        router.push("/houses/{id}/jobs")
      }
    >
      <hgroup>
        <h2>"A new house"</h2>
        <p>
          "You'll be its builder. You set the jobs and costs, and the family does the choosing."
        </p>
      </hgroup>
      <SettingsFields settings={edit @draft}/>
      <footer>
        <button type="button" on.click={on.close()}>"Cancel"</button>
        <button class="primary">"Start planning"</button>
      </footer>
    </form>
  </dialog.Dialog>
}

pub view SettingsDialog(house_id: Text, settings: Settings, on.close) {
  var draft = Draft.of(settings)

  action delete_house() {
    skip if running

    detail = "Its jobs and everyone's answers will be gone for good."
    if await dialog.confirm(
      "Delete {isolated(settings.name)}?",
      detail: detail,
      accept: "Delete it",
      is_destructive: true,
    ) {
      await Server.houses.delete(house_id)
      router.push("/")
    }
  }

  <dialog.Dialog aria-label="House settings" on.close={on.close()}>
    <form
      edits={edit @draft}
      key={house_id}
      on.submit={
        await Server.houses.update(house_id, form)
        await on.close()
      }
    >
      <h2>"Budget and name"</h2>
      <SettingsFields settings={edit @draft}/>
      <footer>
        <button type="button" class="ghost danger apart" on.click={delete_house()}>
          "Delete house"
        </button>
        <button type="button" on.click={on.close()}>"Cancel"</button>
        <button class="primary">"Save"</button>
      </footer>
    </form>
  </dialog.Dialog>
}

// Two rows keep the dialog's buttons clear of a toast on a phone.
view SettingsFields(edit settings: Draft<Settings>) {
  <div class="field-pair">
    <TextField
      label="Name of the house"
      field="name"
      value={edit @settings.name}
      required
      autocomplete="off"
    />
    <label>
      "Currency"
      <select value={edit @settings.currency}>
        for currency in Currency.all { <option value={currency.name}>{currency.label}</option> }
      </select>
    </label>
  </div>
  <div class="field-pair">
    <Field label="Budget" inputmode="numeric" value={edit @settings.budget} required/>
    <Field label="Contingency (%)" inputmode="numeric" value={edit @settings.contingency} required/>
  </div>
}
