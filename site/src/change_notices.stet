// Tells a relative which projects have changed since they answered, and asks what to do about each.
import calls
import ../../share/money { Currency }
import ../../src/answers
import ../../src/changes { Change }
import ./wording { name_and_cost }

pub view ChangeNotices(house_id: Text, changes: [Change], currency: Currency) {
  <div class="stack changes" tabindex="-1">
    for change in changes {
      <ChangeNotice house_id={house_id} change={change} currency={currency}/>
    }
  </div>
}

view ChangeNotice(house_id: Text, change: Change, currency: Currency) {
  live decision = calls.deciding_on(change.now)

  <div class="prompt change" role="group" aria-label="{change.now.title} has changed">
    <div>
      <p>"A project has changed since you answered, and your answers still count for it."</p>
      <dl>
        <div><dt>"It was"</dt><dd>{name_and_cost(change.was, currency)}</dd></div>
        <div><dt>"It's now"</dt><dd>{name_and_cost(change.now, currency)}</dd></div>
      </dl>
    </div>
    <div class="row">
      <button on.click={await Server.answers.keep(house_id, change.project, @decision.seen)}>
        "Keep my answers"
      </button>
      <button on.click={await Server.answers.rethink(house_id, change.project)}>
        "Ask me again"
      </button>
    </div>
  </div>
}
