// The builder's dialogs for adding a job and editing one.
import editing { Draft }
import text_search
import widgets/combobox { Option }
import widgets/dialog
import ../../share/direction { isolated }
import ../../share/job_details { Details }
import ../../share/job_list { Area, Job, JobList, with_prerequisites }
import ../../src/jobs { JobSheet }
import ./fields { Field, FieldNotices, TextArea, TextField, notices_id }

pub view NewJobDialog(house_id: Text, sheet: JobSheet, on.close) {
  var draft = Draft<Details>.blank()

  <dialog.Dialog aria-label="New job" on.close={on.close()}>
    <form
      edits={edit @draft}
      key={house_id}
      on.submit={
        _ = await Server.jobs.add(house_id, form)
        await on.close()
      }
    >
      <h2>"A new job"</h2>
      <JobFields job={edit @draft} sheet={sheet} may_need={sheet.jobs} on.cancel={on.close()}/>
    </form>
  </dialog.Dialog>
}

pub view EditJobDialog(house_id: Text, sheet: JobSheet, job: Job, on.close) {
  var draft = Draft.of(Details(job))

  // If the job is booked on another device, what was typed in a locked field could never be saved.
  task restore_terms {
    run while job.is_booked()
    restart on job.id

    @draft.title.set(job.title)
    @draft.cost.set(job.cost)
    @draft.needs.set(job.needs)
    @draft.kind.set(job.kind)
  }

  <dialog.Dialog aria-label="Edit job" on.close={on.close()}>
    <form
      edits={edit @draft}
      key={job.id}
      on.submit={
        await Server.jobs.update(house_id, job.id, form)
        await on.close()
      }
    >
      <h2>"Edit a job"</h2>
      if job.is_booked() {
        <p class="muted">"It's booked, so its name, price, prerequisites and kind are fixed."</p>
      }
      <JobFields
        job={edit @draft}
        sheet={sheet}
        may_need={could_come_before(sheet.jobs, job.id)}
        is_booked={job.is_booked()}
        on.cancel={on.close()}
      />
    </form>
  </dialog.Dialog>
}

// Leaves out the jobs that would make a loop.
fn could_come_before(jobs: JobList, id: Int) -> List<Job> {
  jobs.filter(other => not with_prerequisites(jobs, other.id).has(id))
}

view JobFields(
  edit job: Draft<Details>,
  sheet: JobSheet,
  may_need: [Job],
  is_booked: Bool = false,
  on.cancel,
) {
  <TextField
    label="Name of the job"
    field="title"
    value={edit @job.title}
    required
    autocomplete="off"
    disabled={is_booked}
  />
  <div class="field-pair">
    <Field label="Cost" inputmode="numeric" value={edit @job.cost} required disabled={is_booked}/>
    <label>
      "Part of the house"
      <select value={edit @job.area}>
        for area in Area.all { <option value={area.name}>{area.label}</option> }
      </select>
    </label>
  </div>
  <TextArea label="What it involves" field="note" value={edit @job.note}/>
  if not is_booked {
    <NeedsField needs={edit @job.needs} sheet={sheet} may_need={may_need}/>
  }
  <fieldset disabled={is_booked}>
    <legend>"Kind of job"</legend>
    <label>
      <input type="radio" value="project" checked={edit @job.kind}/>
      "A project for the family to rank"
    </label>
    <label>
      <input type="radio" value="preparation" checked={edit @job.kind}/>
      "Preparation, only done if a project needs it"
    </label>
  </fieldset>
  <footer>
    <button type="button" on.click={on.cancel()}>"Cancel"</button>
    <button class="primary">"Save"</button>
  </footer>
}

view NeedsField(edit needs: Draft<List<Int>>, sheet: JobSheet, may_need: [Job]) {
  var search = ""
  live ids = @needs.value() else []

  <div class="stack tight">
    <label for="needs">"Has to come after"</label>
    <combobox.MultiSelect
      id="needs"
      placeholder="Choose jobs"
      aria-describedby={notices_id("needs")}
      chosen={(sheet.jobs + sheet.removed).filter(job => @ids.has(job.id)).map(option_for)}
      options={may_need.filter(job => text_search.contains(job.title, @search)).map(option_for)}
      form-part={edit @needs}
      form-problem={if not @search.is_blank() { "Pick a job from the list, or clear this text." }}
      on.search={@search = value}
      on.change={@needs.set(value.filter_map(option => option.value.to_int()))}
    />

    // Stet would otherwise put the message inside the box.
    <FieldNotices field="needs"/>
  </div>
}

fn option_for(job: Job) -> Option { Option { value: "{job.id}", label: isolated(job.title) } }
