// One either-or question.
import calls
import widgets/shortcuts { Command }
import ../../share/direction { isolated }
import ../../share/funding { total_cost }
import ../../share/money { Currency }
import ../../src/answers { Choice, Question, Side }
import ./area_icon { AreaIcon }
import ./wording { price, titles }

pub view QuestionCards(house_id: Text, question: Question, currency: Currency) {
  live decision = calls.deciding_on(question)
  live commands = [
    Command { id: Side.left, label: "Choose the first", keys: "left" },
    Command { id: Side.right, label: "Choose the second", keys: "right" },
  ]
  var listener = shortcuts.Listener()

  action choose(side: Side) {
    skip if running

    await Server.answers.choose(house_id, @decision.seen, side)
  }

  <div
    class="question"
    role="group"
    aria-label="Which would you rather have?"
    aria-live="polite"
    tabindex="-1"
    autofocus
    on.keydown={
      if not event.repeat and @listener.press(event, @commands) is some(side) { choose(side) }
    }
  >
    <ChoiceCard
      key={question.left.project.id}
      choice={question.left}
      currency={currency}
      keys="left"
      on.click={choose(:left)}
    />
    <span class="or">"or"</span>
    <ChoiceCard
      key={question.right.project.id}
      choice={question.right}
      currency={currency}
      keys="right"
      on.click={choose(:right)}
    />
  </div>
}

view ChoiceCard(choice: Choice, currency: Currency, keys: shortcuts.Keys, ...button) {
  live project = choice.project

  <button class="plain choice" ...>
    <AreaIcon area={@project.area}/>
    <strong>{isolated(@project.title)}</strong>
    <span class="muted note">{isolated(@project.note)}</span>
    <span class="price">{price(@project.cost, currency)}</span>
    <small class="muted needs">
      if @project.needs.is_empty() {
        "Nothing has to come first"
      } else if choice.prerequisites.is_empty() {
        "All that has to come first is booked"
      } else {
        "After {price(total_cost(choice.prerequisites), currency)} of other work: {titles(choice.prerequisites)}"
      }
    </small>
    <span class="wide-only" aria-hidden="true"><shortcuts.KeyCaps keys={keys}/></span>
  </button>
}
