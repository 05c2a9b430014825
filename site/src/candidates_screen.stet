// Everyone who stood in an election, in the order of the lot.
import ../../src/account
import ../../src/elections
import ./candidate_actions { CandidateActions }
import ./election_header { ElectionHeader }
import ./employers { CandidatesByEmployer }
import ./layout { Shell }
import ./owners_card { RecordedOwners }
import ./person { CandidateProfile, Standing }
import ./step_dialog { RecordChangesButton }

view CandidatesScreen(id: Text) at "/elections/{id}/candidates" in Shell {
  live election = await Server.elections.one(id)
  live me = await Server.account.me()
  live has_opened = @election.phase is not :draft
  live may_record = @me.may_manage and @has_opened

  <ElectionHeader election={@election}>
    if @may_record { <RecordChangesButton election={@election}/> }
  </ElectionHeader>
  <div class="with-aside">
    <section class="card stack">
      <hgroup>
        <h2>"Candidates"</h2>
        if @has_opened {
          <p>"They're in the order of the lot, which breaks a tie if nothing else does."</p>
        }
      </hgroup>
      <ol class="list candidates">
        for number, candidate in @election.council.candidates {
          <li tabindex="-1">
            <span class="lot">"{number + 1}"</span>
            <CandidateProfile council={@election.council} candidate={candidate}>
              if @election.phase is :counted or candidate.status is :withdrawn {
                <Standing council={@election.council} candidate={candidate}/>
              }
              if @may_record {
                <CandidateActions election={@election} candidate={candidate}/>
              }
            </CandidateProfile>
          </li>
        }
      </ol>
    </section>
    <div class="stack">
      <CandidatesByEmployer election={@election} may_rename={@me.may_manage}/>
      <RecordedOwners election={@election} may_record={@may_record}/>
    </div>
  </div>
}
