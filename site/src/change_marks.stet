// Shows everyone whose answers were given for another name or cost than a project has now.
import locale
import ../../share/direction { isolated }
import ../../share/money { Currency }
import ../../src/plan { Poll }
import ../../src/preferences { Terms }
import ./wording { name_and_cost }

// For the plan, which has a line for each thing that the project used to be.
pub view ChangeMarks(poll: Poll, project: Int, currency: Currency) {
  live outdated = outdated_voters(poll, project)

  for at, was in Set.of(@outdated.map(voter => voter.was)).into_list() key at {
    <div class="warning changed">
      <ChangedSince voters={@outdated.filter(voter => voter.was == was)}/>
      ", when it was {name_and_cost(was, currency)}."
    </div>
  }
}

// For a table, which only has room for the names.
pub view ShortChangeMark(poll: Poll, project: Int) {
  live outdated = outdated_voters(poll, project)

  if not @outdated.is_empty() {
    <div class="warning changed"><ChangedSince voters={@outdated}/></div>
  }
}

view ChangedSince(voters: [OutdatedVoter]) {
  "Changed since {locale.list(voters.map(voter => isolated(voter.name)))} answered"
}

data OutdatedVoter { name: Text, was: Terms }

fn outdated_voters(poll: Poll, project: Int) -> List<OutdatedVoter> {
  poll.voters.filter_map(voter => {
    change = try voter.changes.first_where(it => it.project == project)
    OutdatedVoter { name: voter.name, was: change.was }
  })
}
