// The first screen, which lists the elections.
import ../../src/account
import ../../src/elections
import ./layout { Field, Shell }

view Home() at "/" in Shell {
  live summaries = await Server.elections.list()
  live me = await Server.account.me()

  <header>
    <h1>"Elections"</h1>
  </header>
  <ul class="list">
    for summary in @summaries { <li>{summary.title}</li> }
  </ul>
  if @me.may_manage {
    <form on.submit={_ = await Server.elections.create(form)}>
      <Field label="Title" name="title" required/>
      <Field label="Seats" name="seats" type="number" value="5" required/>
      <Field label="Most seats for one employer" name="cap" type="number" value="2" required/>
      <button class="primary">"Create draft"</button>
    </form>
  }
}
