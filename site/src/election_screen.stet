// An election's first screen.
import ../../src/elections
import ./draft { DraftElection }
import ./layout { Shell }

view ElectionScreen(id: Text) at "/elections/{id}" in Shell {
  live election = await Server.elections.one(id)

  <DraftElection election={@election}/>
}
