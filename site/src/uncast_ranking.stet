// A member's ranking, from their first change until it's cast or undone. Only this file keeps one.
import calls { Seen }
import widgets/toasts
import ../../share/runoff { Ranking }
import ../../src/ballots

// The server only lets `ranking` replace the ballot in `replaces`, so that none is lost unawares.
// That's the ballot that was cast when the changes began, or the last that they've been told of.
data Unsent { ranking: Ranking, replaces: Ranking }

// By election. These last through a look at another screen, and are never stored on the device.
var unsent = Map<Text, Unsent>()

// `saved` is the ballot that the server has, and is empty if there's none.
pub fn has_changes(election_id: Str, saved: Ranking) -> Bool {
  @unsent.get(election_id) is some(waiting) and waiting.ranking != saved
}

pub helper ranking_editor(election_id: Text, saved: Ranking) {
  pub live shown = @unsent.get(election_id)?.ranking else saved
  pub live is_changed = has_changes(election_id, saved)
  var is_sending = false

  // A ranking that's the same as the cast ballot would come back as a change once that's replaced,
  // so it's dropped. That waits during a cast, since `saved` is then about to change: a member who
  // has gone back to their old ranking meanwhile still means it.
  task forget_what_is_cast {
    run while @unsent.has(election_id) and not @is_changed and not @is_sending

    discard()
  }

  pub fn change_to(ranking: Ranking) {
    replaces = copy (@unsent.get(election_id)?.replaces else saved)
    @unsent[election_id] = Unsent { ranking, replaces }
  }

  pub fn discard() { @unsent.swap_remove(election_id) }

  // This sends `replaces`, and not a decision's Seen. A decision only knows what has happened while
  // its view was drawn, and the ballot may have been changed while the page was on another screen.
  pub fn cast() {
    sent = copy (@unsent.get(election_id) else return)
    @is_sending = true

    // allow(unchecked-edit): no refresh changes `replaces`.
    await Server.ballots.cast(election_id, Seen.of(sent.replaces), sent.ranking) catch e {
      @is_sending = false

      // This refusal tells them of the newer ballot, so their next press may replace it.
      if e.code == "changed_elsewhere" { may_replace(await Server.ballots.mine(election_id)) }
      fail e
    }

    // They may have gone on ranking while that was being sent, and those changes still wait.
    @is_sending = false
    if has_changes(election_id, sent.ranking) { may_replace(sent.ranking) } else { discard() }
    toasts.show("Your ballot has been cast.", kind: :success)
  }

  fn may_replace(ballot: Ranking) {
    if edit @unsent.get(election_id) is some(waiting) { waiting.replaces = ballot }
  }
}
