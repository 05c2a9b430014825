// Where a member ranks the candidates.
import calls
import icons { Icon }
import router
import extra/sortable { Sortable }
import widgets/dialog
import ../../share/council { Candidate, Council }
import ../../share/runoff { Ranking }
import ../../src/ballots
import ../../src/elections { Overview }
import ./ordinals { ordinal }
import ./person { CandidateLine, CandidateProfile }
import ./uncast_ranking { ranking_editor }

// `saved` is the ballot that the server has, and is empty if there's none.
pub view Ballot(election: Overview, saved: Ranking) {
  live editor = ranking_editor(election.id, saved)

  task warn_before_leaving {
    run while @editor.is_changed

    await router.ask_before_leaving("Your ranking isn't cast yet. Leave it for now?")
  }

  <div class="with-aside">
    <section class="card stack">
      <hgroup>
        <h2>"Candidates"</h2>
        <p>"Rank your favorite first, and then as many others as you'd be glad to see seated."</p>
      </hgroup>
      <ul class="list candidates">
        for number, candidate in election.council.candidates {
          <Choice
            council={election.council}
            candidate={candidate}
            place={@editor.shown.find(number)}
            next_place={@editor.shown.size}
            on.rank={@editor.change_to(@editor.shown + [number])}
          />
        }
      </ul>
      // On a phone the ballot is out of sight, and ranking could be mistaken for voting.
      if @editor.is_changed {
        <a class="button primary reminder" href="#ballot">"Not cast yet: go to your ballot"</a>
      }
    </section>
    <BallotPaper election={election} saved={saved} editor={@editor}/>
  </div>
}

// The ballot goes from the page when the deadline passes, perhaps while its member is ranking.
pub view MissedDeadline(election: Overview, saved: Ranking) {
  if uncast_ranking.has_changes(election.id, saved) {
    <p class="alert warning" role="alert">
      "Your ranking wasn't cast in time."
      if not saved.is_empty() { " Your earlier ballot still stands." }
    </p>
  }
}

// Places on the ballot count from 0.
view Choice(council: Council, candidate: Candidate, place: Size?, next_place: Size, on.rank) {
  <li tabindex="-1">
    <CandidateProfile council={council} candidate={candidate}>
      if candidate.status is :withdrawn {
        <span class="badge">"Withdrawn"</span>
      } else if place is some(index) {
        <span class="badge primary">"Your {ordinal(index + 1)} choice"</span>
      } else {
        <button class="small" aria-label="Rank {candidate.name}" on.click={on.rank()}>
          "Rank {ordinal(next_place + 1)}"
        </button>
      }
    </CandidateProfile>
  </li>
}

view BallotPaper(election: Overview, saved: Ranking, editor: ranking_editor) {
  live decision = calls.deciding_on(saved)

  // This is only offered while the page shows the cast ballot, with no changes waiting. So unlike a
  // cast, it needs no memory of other screens, and `decision` stops it if that ballot has changed.
  fn take_back() {
    detail = "It won't be counted unless you cast another."
    if await dialog.confirm("Take back your ballot?", detail, accept: "Take it back") {
      await Server.ballots.take_back(election.id, @decision.seen)
      editor.discard()
    }
  }

  <section id="ballot" class="card stack paper" aria-label="Your ballot">
    <h2>"Your ballot"</h2>
    if editor.shown.is_empty() {
      <p class="empty">"Press Rank beside a candidate to begin."</p>
    } else {
      <RankedList
        council={election.council}
        ranking={editor.shown}
        on.change={editor.change_to(value)}
      />
    }
    <div class="stack casting" class.waiting={editor.is_changed}>
      <p
        role="status"
        class="status"
        class.success={not saved.is_empty() and not editor.is_changed}
        class.warning={editor.is_changed}
      >
        {progress(has_voted: not saved.is_empty(), is_changed: editor.is_changed)}
      </p>
      <div class="row">
        if editor.is_changed or saved.is_empty() {
          <button class="primary" disabled={editor.shown.is_empty()} on.click={await editor.cast()}>
            if saved.is_empty() { "Cast ballot" } else { "Replace my ballot" }
          </button>
        }
        if editor.is_changed {
          <button class="ghost" on.click={editor.discard()}>"Undo changes"</button>
        } else if not saved.is_empty() {
          <button on.click={await take_back()}>"Take back my ballot"</button>
        }
      </div>
    </div>
    <small class="muted">
      "This ballot is counted for every seat, and again if someone resigns, so later choices matter. Nobody else can read it in this app."
    </small>
  </section>
}

table progress(has_voted: Bool, is_changed: Bool) -> Str {
  false | false => "You haven't voted."
  false | true  => "Not cast yet."
  true  | false => "Cast. You can change it until voting closes."
  true  | true  => "These changes aren't cast yet. Your earlier ballot still stands."
}

view RankedList(council: Council, ranking: Ranking, on.change: Ranking) {
  fn move(step: sortable.Move<Int>) {
    var moved = copy ranking
    step.apply(edit moved, number => number)
    on.change(moved)
  }

  <Sortable
    class="ranked"
    items={ranking}
    id={number => number}
    name={number => copy council.candidates[number].name}
    label="Your ranking"
    on.move={move(value)}
  >
    view row(number) {
      candidate = council.candidates[number]
      <span class="place">"{(ranking.find(number) else 0) + 1}"</span>
      <CandidateLine council={council} candidate={candidate}>
        if candidate.status is :withdrawn { <span class="badge">"Withdrawn"</span> }
        <button
          class="ghost icon small"
          aria-label="Remove {candidate.name}"
          on.click={on.change(ranking.filter(other => other != number))}
        >
          <Icon name={icons.x}/>
        </button>
      </CandidateLine>
    }
  </Sortable>
}
