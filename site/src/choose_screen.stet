// A relative's questions, and the ranking that their answers add up to.
import icons { Icon }
import widgets/dialog
import ../../share/direction { isolated, quoted }
import ../../src/answers { Interview, Ranked }
import ../../src/houses
import ./area_icon { AreaIcon }
import ./change_notices { ChangeNotices }
import ./house_layout { HouseLayout }
import ./question_cards { QuestionCards }
import ./wording

view ChooseScreen(house_id: Text) at "/houses/{house_id}/choose" in HouseLayout {
  live house = await Server.houses.overview(house_id)
  live interview = await Server.answers.mine(house_id)

  <title>"Your choices for {isolated(@house.settings.name)}"</title>
  if not @interview.changes.is_empty() {
    <ChangeNotices
      house_id={house_id}
      changes={@interview.changes}
      currency={@house.settings.currency}
    />
  }
  if @interview.ranking.size < 2 {
    <div class="empty">
      <Icon name={icons.scale}/>
      if @interview.booked_count == 0 {
        <h1>"Nothing to choose between yet"</h1>
        <p>"Your questions will appear once {isolated(@house.builder)} has listed two projects."</p>
      } else {
        <h1>"Nothing left to choose between"</h1>
        <p>"A question takes two projects that {isolated(@house.builder)} hasn't booked."</p>
      }
    </div>
    return
  }

  <div class="with-aside">
    <div class="stack">
      if @interview.question is some(question) {
        <h1>"Which would you rather have?"</h1>
        <QuestionCards house_id={house_id} question={question} currency={@house.settings.currency}/>
      } else {
        <Finished house_id={house_id}/>
      }
      <SoFar house_id={house_id} interview={@interview}/>
    </div>
    <OwnRanking house_id={house_id} interview={@interview}/>
  </div>
}

view Finished(house_id: Text) {
  <div class="card notice">
    <span class="tile"><Icon name={icons.party_popper}/></span>
    <h1>"That's your ranking done"</h1>
    <p class="muted">"If another project is added, a few more questions will place it."</p>
    <a class="button primary" href="/houses/{house_id}" autofocus>"See the family's plan"</a>
  </div>
}

view SoFar(house_id: Text, interview: Interview) {
  live progress = interview.progress

  <div class="stack tight" tabindex="-1">
    <progress aria-label="Pairs settled" value={@progress.settled} max={@progress.pairs}></progress>
    <p class="muted so-far">
      "{@progress.settled} of {@progress.pairs.with_noun("pair", "pairs")} settled by {interview.answer_count.with_noun("answer", "answers")}."
    </p>
    if interview.latest is some(latest) {
      <p>
        <span class="latest">
          "You put {quoted(latest.winner_title)} above {quoted(latest.loser_title)}."
        </span>
        " "
        <button
          class="link"
          on.click={await Server.answers.take_back(house_id, latest.winner, latest.loser)}
        >
          "Undo"
        </button>
      </p>
    } else {
      <p>"You won't be asked anything that follows from your earlier answers."</p>
    }
  </div>
}

view OwnRanking(house_id: Text, interview: Interview) {
  live count = interview.ranking.size
  live unplaced_last = interview.ranking.sorted_by(it => not wording.is_placed(it.place, @count))

  fn start_over() {
    if await dialog.confirm(
      "Take back all your answers?",
      accept: "Take them back",
      is_destructive: true,
    ) {
      await Server.answers.start_over(house_id)
    }
  }

  <aside class="card stack" tabindex="-1">
    <hgroup><h2>"Your ranking"</h2><p>"The family and the builder can see it."</p></hgroup>
    <ol class="list ranking">
      for ranked in @unplaced_last key ranked.project.id {
        <RankedRow house_id={house_id} ranked={ranked} project_count={@count}/>
      }
    </ol>
    if interview.answer_count > 0 {
      <button on.click={await start_over()}>"Start over"</button>
    }
  </aside>
}

view RankedRow(house_id: Text, ranked: Ranked, project_count: Int) {
  live project = ranked.project

  fn rethink() {
    detail =
      "Your answers about it will be taken back, and you'll be asked whatever that leaves open."
    if await dialog.confirm(
      "Rethink {quoted(@project.title)}?",
      detail: detail,
      accept: "Ask me again",
    ) {
      await Server.answers.rethink(house_id, @project.id)
    }
  }

  <li>
    <span class="place number">{wording.place(ranked.place, project_count)}</span>
    <AreaIcon area={@project.area}/>
    <div class="title">{isolated(@project.title)}</div>
    if wording.is_placed(ranked.place, project_count) {
      <button
        class="ghost icon"
        aria-label="Rethink {@project.title}"
        data-tip="Rethink this"
        on.click={await rethink()}
      >
        <Icon name={icons.rotate_ccw}/>
      </button>
    }
  </li>
}
