// What goes beside the family's ranking.
import avatar { Avatar }
import ../../share/direction { isolated }
import ../../share/funding { total_cost }
import ../../share/job_list { Job }
import ../../share/money { Currency }
import ../../src/plan { Poll }
import ../../src/tally { Progress }
import ./booking_marks { Stage }
import ./farmhouse { Farmhouse }
import ./wording { price }

pub view OrderOfWork(work: [Job], currency: Currency) {
  <div class="card stack">
    <Farmhouse
      colored={work.map(job => job.area)}
      aria-label="The house, with the parts that get work colored in"
    />
    <hgroup><h2>"Order of work"</h2><p>"Each job follows whatever it needs."</p></hgroup>
    if work.is_empty() {
      <p class="empty">"No project fits this budget."</p>
    } else {
      <ol class="list work">
        for job in work {
          sharers = work.count(other => other.needs.has(job.id))
          <li>
            <div>
              <span class="title">{isolated(job.title)}</span>
              if job.booking is some(booking) { " " <Stage booking={booking}/> }
              if sharers > 1 { <small>"Paid once, shared by {sharers} jobs"</small> }
            </div>
            <span class="number">{price(job.charge(), currency)}</span>
          </li>
        }
      </ol>
      <p class="row">
        <strong>"Total"</strong>
        <strong class="end number total">{price(total_cost(work), currency)}</strong>
      </p>
    }
  </div>
}

pub view Turnout(poll: Poll) {
  <div class="card stack">
    <h2>"Who has answered"</h2>
    <ul class="list turnout">
      for at, relative in poll.voters + poll.yet_to_start {
        Progress { settled, pairs } = relative.progress
        <li>
          <Avatar name={relative.name}/>
          <div>{isolated(relative.name)}</div>
          if settled == pairs {
            <span class="status success">"Finished"</span>
          } else if at >= poll.voters.size {
            <span class="status">"Not started"</span>
          } else {
            <span class="status warning">"{settled} of {pairs} pairs"</span>
          }
        </li>
      }
    </ul>
  </div>
}
