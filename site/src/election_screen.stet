// An election's first screen.
import ../../src/account
import ../../src/ballots
import ../../src/elections
import ../../src/record
import ./council_overview { CouncilOverview }
import ./draft { DraftElection }
import ./layout { Shell }
import ./poll { Poll }

view ElectionScreen(id: Text) at "/elections/{id}" in Shell {
  live election = await Server.elections.one(id)
  live me = await Server.account.me()
  live my_ranking = await Server.ballots.mine(id)
  live entries = await Server.record.entries(id)

  match @election.phase {
    :draft => <DraftElection election={@election}/>
    :counted => <CouncilOverview
      election={@election}
      entries={@entries}
      may_manage={@me.may_manage}
    />
    :open | :uncounted => <Poll key={id} election={@election} me={@me} my_ranking={@my_ranking}/>
  }
}
