// A draft, where a secretary lists the candidates.
import calls
import icons { Icon }
import router
import widgets/dialog
import ../../share/council { Candidate }
import ../../src/candidates
import ../../src/elections { Overview }
import ../../src/voting
import ./candidate_form { CandidateDialog, NewCandidateForm }
import ./details_form { DetailsDialog }
import ./election_header { ElectionHeader }
import ./employers { CandidatesByEmployer }
import ./owners_card { DraftOwners }
import ./person { CandidateProfile }
import ./voting_dialogs { OpeningDialog }

pub view DraftElection(election: Overview) {
  live decision = calls.deciding_on(election.council)
  var is_editing = false
  var is_opening = false

  action delete() {
    skip if running

    detail = "Its list of candidates will be lost."
    if await dialog.confirm("Delete this draft?", detail, accept: "Delete", is_destructive: true) {
      await Server.elections.delete(election.id, @decision.seen)
      router.replace("/")
    }
  }

  <ElectionHeader election={election}>
    <button class="ghost" on.click={delete()}>"Delete draft"</button>
    <button on.click={@is_editing = true}>"Edit details"</button>
    <button
      class="primary"
      disabled={election.council.candidates.is_empty()}
      on.click={@is_opening = true}
    >
      "Open voting"
    </button>
  </ElectionHeader>
  <div class="with-aside">
    <section class="card stack">
      <h2>"Candidates"</h2>
      if election.council.candidates.is_empty() {
        <p class="empty">"Nobody is listed yet. Only secretaries see this until voting opens."</p>
      }
      <ul class="list candidates" tabindex="-1">
        for candidate in election.council.candidates {
          <DraftRow election={election} candidate={candidate}/>
        }
      </ul>
    </section>
    <div class="stack">
      <NewCandidateForm election={election}/>
      <DraftOwners election={election}/>
      if not (election.council.candidates.is_empty() and election.council.links.is_empty()) {
        <CandidatesByEmployer election={election} may_rename/>
      }
    </div>
  </div>
  if @is_editing {
    <DetailsDialog election={election} on.close={@is_editing = false}/>
  }
  if @is_opening {
    <OpeningDialog
      council={election.council}
      on.open={await Server.voting.open(election.id, @decision.seen, value)}
      on.close={@is_opening = false}
    />
  }
}

view DraftRow(election: Overview, candidate: Candidate) {
  live decision = calls.deciding_on(candidate)
  var is_editing = false

  action remove() {
    skip if running

    if await dialog.confirm("Remove {candidate.name}?", accept: "Remove", is_destructive: true) {
      await Server.candidates.remove(election.id, @decision.seen)
    }
  }

  <li>
    <CandidateProfile council={election.council} candidate={candidate}>
      <button class="ghost icon" aria-label="Edit {candidate.name}" on.click={@is_editing = true}>
        <Icon name={icons.pencil}/>
      </button>
      <button class="ghost icon" aria-label="Remove {candidate.name}" on.click={remove()}>
        <Icon name={icons.trash_2}/>
      </button>
    </CandidateProfile>
    if @is_editing {
      <CandidateDialog election={election} candidate={candidate} on.close={@is_editing = false}/>
    }
  </li>
}
