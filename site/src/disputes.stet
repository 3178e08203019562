// The projects that the family disagrees about most, and where each relative puts them.
import ../../share/direction { isolated }
import ../../src/plan { Dispute, Poll }
import ./area_icon { color_of }
import ./wording

pub view Disputes(poll: Poll) {
  <div class="stack">
    <hgroup>
      <h2>"Where you disagree most"</h2>
      <p>
        if poll.voters.size < 2 {
          "It takes two to disagree, so this will fill in as more of you answer."
        } else if poll.disputes.is_empty() {
          "Nowhere that's certain, so far."
        } else {
          "These are worth talking over. First place is on the left."
        }
      </p>
    </hgroup>
    <div class="disputes">
      for dispute in poll.disputes key dispute.score.project.id {
        <DisputeCard dispute={dispute} poll={poll}/>
      }
    </div>
  </div>
}

view DisputeCard(dispute: Dispute, poll: Poll) {
  live project = dispute.score.project
  live count = poll.ranking.size

  <article class="card dispute">
    <hgroup>
      <h3>{isolated(@project.title)}</h3><p>"{dispute.gap.with_noun("place", "places")} apart"</p>
    </hgroup>
    <dl>
      for at, voter in poll.voters {
        place = dispute.score.places.get(at) else continue
        <dt>{isolated(voter.name)}</dt>
        <dd>
          <span class="track">
            <span
              class="mark"
              class.unsure={place.best != place.worst}
              style.background-color={color_of(@project.area)}
              style.left="{percent(place.best - 1, @count - 1)}%"
              style.right="{percent(@count - place.worst, @count - 1)}%"
            ></span>
          </span>
          <span class="place number">{wording.place(place, @count)}</span>
        </dd>
      }
    </dl>
  </article>
}

fn percent(part: Int, whole: Int) -> Int { 100 * part / max(1, whole) }
