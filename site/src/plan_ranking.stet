// The family's ranking, and where the money went.
import ../../share/contingency { Percent }
import ../../share/direction { isolated }
import ../../share/funding { Plan, Turn }
import ../../share/job_list { Job, has_job, with_prerequisites }
import ../../share/money { Currency }
import ../../src/plan { Report }
import ./area_icon { AreaIcon, color_of }
import ./booking_controls { BookingButton, BookingTask }
import ./change_marks { ChangeMarks }
import ./wording { not_compared, price, titles }

pub view BudgetBar(shown: Plan, percent: Percent, currency: Currency) {
  <div class="bar" role="img" aria-label="How the budget is shared among the jobs">
    for job in shown.work if job.charge() > 0 {
      <div
        style.flex-grow="{job.charge()}"
        style.background-color={color_of(job.area)}
        class.preparation={job.kind == :preparation}
        data-tip="{isolated(job.title)}: {price(job.charge(), currency)}"
      >
        <span>{isolated(job.title)}</span>
      </div>
    }
    if shown.set_aside > 0 {
      <div
        class="contingency"
        style.flex-grow="{shown.set_aside}"
        data-tip="Contingency ({percent}%): {price(shown.set_aside, currency)}"
      >
        <span>"Contingency"</span>
      </div>
    }
    if shown.left > 0 {
      <div
        class="left"
        style.flex-grow="{shown.left}"
        data-tip="Left: {price(shown.left, currency)}"
      >
        <span>"Left"</span>
      </div>
    }
  </div>
}

pub view FamilyRanking(report: Report, shown: Plan, may_book: Bool, on.open: BookingTask) {
  <div class="stack tight">
    <hgroup>
      <h2>"The family's ranking"</h2>
      <p>
        "Each relative gives a project two points for every one that they put below it, and one for any that they haven't settled."
      </p>
    </hgroup>
    <ol class="list ranking">
      for at, score in report.poll.ranking key score.project.id {
        turn = shown.turns.get(at) else continue
        <li class.skipped={not turn.is_funded()}>
          <span class="position">"{at + 1}"</span>
          <AreaIcon area={score.project.area}/>
          <div>
            <strong>{isolated(score.project.title)}</strong>
            " "
            <span class="points muted">
              // With no voters this is the only unbooked project, so it has no comparison to wait
              // for.
              if score.is_compared or report.poll.voters.is_empty() {
                {score.points.with_noun("point", "points")}
              } else {
                {not_compared}
              }
            </span>
            <ChangeMarks poll={report.poll} project={score.project.id} currency={report.currency}/>
            <small class="reason">{explain(turn, shown, report)}</small>
          </div>
          <span class="outcome">
            <span class="price number">{price(turn.price(), report.currency)}</span>
            if turn.is_funded() {
              <span class="badge success">"Funded"</span>
            } else {
              <span class="badge">"Won't fit"</span>
            }
            if may_book {
              <BookingButton job={score.project} on.open={on.open(value)}/>
            }
          </span>
        </li>
      }
    </ol>
  </div>
}

// Says what's in a project's price, and why it was skipped if it was.
fn explain(turn: Turn, shown: Plan, report: Report) -> Text {
  if turn.unpaid.is_empty() {
    return "Already paid for with {payer_of(turn.project, shown)}, which needs it."
  }

  needed = with_prerequisites(report.jobs, turn.project)
  included = turn.unpaid.filter(job => job.id != turn.project)
  shared = report.jobs.filter(job => needed.has(job.id) and not has_job(turn.unpaid, job.id))
  var sentences = List<Text>()
  if not included.is_empty() {
    sentences.push("Includes {priced(included, report.currency)}.")
  }

  if not turn.is_funded() {
    shortfall = price(turn.price() - turn.available, report.currency)
    sentences.push("{shortfall} short when its turn came.")
  } else if not shared.is_empty() {
    sentences.push("Nothing more to pay for {titles(shared)}.")
  }

  sentences.join(" ")
}

fn priced(jobs: [Job], currency: Currency) -> Text {
  jobs.map(job => "{isolated(job.title)} ({price(job.cost, currency)})").join(", ")
}

// The title of the project whose turn paid for this job.
fn payer_of(id: Int, shown: Plan) -> Text {
  payers = shown.turns.filter(turn => turn.is_funded() and has_job(turn.unpaid, id))
  titles(shown.work.filter(job => payers.any(turn => turn.project == job.id)))
}
