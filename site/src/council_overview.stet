// Who sits on the council now, and who could fill a vacancy.
import avatar { Avatar }
import icons { Icon }
import ../../share/council { Candidate, Council, Count }
import ../../src/elections { Overview }
import ../../src/record { Entry }
import ./candidate_actions { CandidateActions }
import ./election_header { ElectionHeader }
import ./employers { SeatsByEmployer }
import ./person { CandidateLine, EmployerOf, Standing, by_name }
import ./step_dialog { RecordChangesButton }

pub view CouncilOverview(election: Overview, entries: List<Entry>, may_manage: Bool) {
  live council = election.council

  <ElectionHeader election={election}>
    if may_manage { <RecordChangesButton election={election}/> }
  </ElectionHeader>
  <SeatList council={@council}>
    view footer(seat, holder) {
      <DecidingCount id={election.id} entries={entries} seat={seat} is_empty={holder is none}/>
      if may_manage and holder is some(member) {
        <CandidateActions key={member.id} election={election} candidate={member}/>
      }
    }
  </SeatList>
  if @council.has_empty_seat() {
    <p class="alert warning">
      "A seat stays empty when no ballot ranks anyone who could take it. It's counted again after each resignation, change of employer, change of owner or rename of an employer."
    </p>
  }
  <div class="with-aside">
    <Bench council={@council}/>
    <SeatsByEmployer council={@council}/>
  </div>
}

// `footer` draws whatever goes under a seat's holder.
pub view SeatList(council: Council, footer: view(Int, Candidate?)) {
  <ol class="seats" aria-label="Seats">
    for seat in 1..=council.seats {
      holder = council.holder(seat)
      <li class="seat" class.vacant={holder is none}>
        <span class="eyebrow">"Seat {seat}"</span>
        if holder is some(member) {
          <Avatar name={member.name} aria-hidden="true"/>
          <strong>{member.name}</strong>
          <EmployerOf council={council} candidate={member}/>
        } else {
          <Icon name={icons.armchair} class="chair"/>
          <strong>"Empty"</strong>
        }
        <div class="seat-footer">footer(seat, holder)</div>
      </li>
    }
  </ol>
}

// Links to the count that left a seat as it is. Counting stops at the first seat that nobody wins,
// so that one count explains every empty seat.
view DecidingCount(id: Str, entries: List<Entry>, seat: Int, is_empty: Bool) {
  fn decides(count: Count) -> Bool {
    if is_empty { count.winner() is none } else { count.seat == seat }
  }

  entry = entries.last_where(it => it.counts.any(count => decides(count))) else return
  place = entry.counts.find_where(count => decides(count)) else panic("it was just found")
  count = entry.counts[place]

  <a href="/elections/{id}/rounds?count={entry.first_count + place}">
    if count.winner() is none {
      "See why"
    } else if entry.event is :closed {
      "Won in round {count.rounds.size}"
    } else {
      "Won in a recount"
    }
  </a>
}

// The candidates who hold no seat. They're in alphabetical order, so that none looks next in line.
view Bench(council: Council) {
  <section class="card stack">
    <hgroup>
      <h2>"Other candidates"</h2>
      <p>"If a member resigns, the same ballots are counted again for that seat."</p>
    </hgroup>
    if council.candidates.all(it => it.is_sitting()) {
      <p class="empty">"Every candidate has a seat."</p>
    }
    <ul class="list bench">
      for candidate in by_name(council.candidates) if not candidate.is_sitting() {
        <li>
          <CandidateLine council={council} candidate={candidate}>
            <Standing council={council} candidate={candidate}/>
          </CandidateLine>
        </li>
      }
    </ul>
  </section>
}
