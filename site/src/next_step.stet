// Tells someone what the plan is waiting for, if that's up to them.
import ../../src/houses { Overview }
import ../../src/plan { Report }

pub view NextStep(house_id: Text, house: Overview, report: Report) {
  live relatives = report.poll.voters + report.poll.yet_to_start

  if house.may_manage and not report.jobs.any(job => job.kind == :project) {
    <Prompt link="List the jobs" href="/houses/{house_id}/jobs">
      "Begin with what could be done, and what it would cost."
    </Prompt>
  } else if @relatives.is_empty() {
    <Prompt link="Invite the family" href="/houses/{house_id}/family">
      "There's nobody here to choose yet."
    </Prompt>
  } else if @relatives.any(it => it.is_you and it.progress.settled < it.progress.pairs) {
    <Prompt link="Have your say" href="/houses/{house_id}/choose">
      "You have questions to answer, and they could change the plan."
    </Prompt>
  }
}

view Prompt(link: Str, children: view(), ...a) {
  <div class="prompt no-print">
    <p>children()</p>
    <a class="button primary" ...>{link}</a>
  </div>
}
