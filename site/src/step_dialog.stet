// Where a secretary records changes of employer, changes of owner and resignations as one step.
import calls { CallError }
import icons { Icon }
import widgets/dialog
import widgets/toasts
import ../../share/council { Candidate, Council }
import ../../share/groups { Link }
import ../../share/nominee { EmployerName }
import ../../src/elections { Overview }
import ../../src/record
import ../../src/steps { Request }
import ./candidate_form { EmployerField }
import ./layout { FormButtons }
import ./owners_card { LinkList }
import ./person { EmployerOf, by_name }
import ./recount_notices { RecountWarning, news }

table Kind    | title: Str {
  owner       | "Change of owner"
  employer    | "Change of employer"
  resignation | "Resignation"
}

// One change, as it's being entered. Each kind uses only some of the fields.
data Row {
  key id: Int,
  kind: Kind,
  candidate_id: Text = "",
  typed_employer: Text? = none,  // It's none until the secretary touches that field.
  owner: Text = "",
}

fn Row.candidate(self, council: Council) -> read Candidate? {
  council.candidates.first_where(it => it.id == @candidate_id)
}

// What the employer's field shows, and so what's sent.
fn Row.employer(self, council: Council) -> Text {
  @typed_employer else @candidate(council)?.employer?.name else ""
}

pub view RecordChangesButton(election: Overview) {
  var is_open = false

  <button on.click={@is_open = true}>"Record changes"</button>
  if @is_open {
    <StepDialog election={election} on.close={@is_open = false}/>
  }
}

// If it's given a link, it starts with a change to that.
pub view StepDialog(election: Overview, link: Link? = none, on.close) {
  live council = election.council
  live decision = calls.deciding_on(election.council)
  var last_id = 0
  var rows: List<Row> = if link is some(it) {
    [Row { id: 0, kind: :owner, typed_employer: it.employer.name, owner: it.owner.name }]
  } else {
    []
  }

  fn add_row(kind: Kind) {
    @last_id += 1
    @rows.push(Row { id: @last_id, kind })
  }

  // A rename that has reached the form stops the press unsent, in words that don't mention it.
  fn with_any_rename(stop: CallError) -> CallError {
    names = @rows.flat_map(row => [row.employer(@council), copy row.owner])
    await Server.record.check_employers(election.id, names) catch e {
      if e.kind is :invalid {
        advice = "The election has changed since you opened this form, so check the rest too."
        return CallError { ..stop, message: "{e.message} {advice}" }
      }
    }

    stop
  }

  fn record() {
    requests = @rows.map(row => request_in(row, @council))
    vacated = requests.filter_map(request => seat_left(request, @council)).sorted()
    successors = await Server.steps.record(election.id, @decision.seen, requests) catch e {
      fail if e.code == "changed_elsewhere" { await with_any_rename(e) } else { e }
    }

    toasts.show("That's on the record. {news(successors, vacated)}".trim())
    on.close()
  }

  // A stray click outside would lose all that was entered.
  <dialog.AlertDialog class="step-dialog" aria-label="Record changes" on.close={on.close()}>
    <form on.submit={await record()}>
      <hgroup>
        <h2>"Record changes"</h2>
        <p>
          "They're saved together or not at all, and judged only by the council that they leave."
        </p>
      </hgroup>
      for i, row in @rows {
        <fieldset class="change">
          <legend>"{i + 1}. {row.kind.title}"</legend>
          <RowFields council={@council} row={edit @rows[i]}/>
          <button
            type="button"
            class="ghost icon small"
            aria-label="Remove change {i + 1}"
            on.click={@rows.retain(other => other.id != row.id)}
          >
            <Icon name={icons.x}/>
          </button>
        </fieldset>
      }
      <div class="row tight">
        for kind in Kind.all if kind is not :resignation or election.phase is :counted {
          <button type="button" class="small" on.click={add_row(kind)}>
            <Icon name={icons.plus}/>{kind.title}
          </button>
        }
      </div>
      if @rows.any(row => row.kind is :owner) and not @council.links.is_empty() {
        <div class="present-links">
          <small class="muted">"The links before these changes"</small>
          <LinkList links={@council.links}/>
        </div>
      }
      if @rows.any(row => row.kind is :resignation) {
        <p class="alert warning">
          "The empty seats will be recounted at once, lowest first. This can't be undone."
        </p>
      } else {
        <RecountWarning election={election}/>
      }
      <FormButtons submit="Record them" on.cancel={on.close()}/>
    </form>
  </dialog.AlertDialog>
}

view RowFields(council: Council, edit row: Row) {
  live chosen = copy @row.candidate(council)

  if @row.kind is :owner {
    <EmployerField
      council={council}
      hint=""
      required
      text={@row.employer(council)}
      on.input={@row.typed_employer = value}
    />
    <EmployerField
      council={council}
      label="Now belongs to"
      hint="Leave this blank to remove its link."
      text={@row.owner}
      on.input={@row.owner = value}
    />
  } else {
    <div class="chosen">
      <label>
        if @row.kind is :resignation { "Member" } else { "Candidate" }
        <select required value={edit @row.candidate_id}>
          <option value="">"Choose someone"</option>
          for candidate in by_name(council.candidates) if is_offered(candidate, @row) {
            <option value={candidate.id}>{candidate.name}</option>
          }
        </select>
      </label>
      if @chosen is some(candidate) { <EmployerOf council={council} candidate={candidate}/> }
    </div>
    if @row.kind is :employer {
      <EmployerField
        council={council}
        label="New employer"
        text={@row.employer(council)}
        on.input={@row.typed_employer = value}
      />
    }
  }
}

// Whoever has been chosen stays in the list, even if they've since stepped down.
fn is_offered(candidate: Candidate, row: Row) -> Bool {
  candidate.id == row.candidate_id
    or candidate.is_sitting()
    or (row.kind is :employer and candidate.status is :available)
}

fn request_in(row: Row, council: Council) -> Request {
  employer = as_name(row.employer(council))
  match row.kind {
    :owner => :link(employer, if row.owner.is_blank() { none } else { as_name(row.owner) })
    :employer => :hire(number_in(row, council), employer)
    :resignation => :resign(number_in(row, council))
  }
}

fn as_name(text: Str) -> EmployerName {
  EmployerName.of(text) else fail calls.invalid("Keep each employer to 100 characters.")
}

fn number_in(row: Row, council: Council) -> Int {
  council.candidates.find_where(it => it.id == row.candidate_id)
    else fail calls.invalid("Choose someone for each change.")
}

fn seat_left(request: Request, council: Council) -> Int? {
  :resign(number) = request else return none
  if council.candidates[number].status is :sitting(seat) { seat } else { none }
}
