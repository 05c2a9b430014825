// One change, recorded under a candidate's Update or by itself in Record changes.
import test_tabs { BrowserTab, css }
import server/scenarios
import ./main { play }
import ./scene { Scene, third_seat_empty }
import ./step_form { enter }

with scenarios, test_tabs

fn update_employer(scene: Scene, name: Str, employer: Str) -> BrowserTab {
  tab = scene.secretary.open_tab("{scene.address()}/candidates")
  tab.click("Update {name}")
  tab.click("Change employer")
  tab.type("Employer", employer)
  tab.press("tab")
  tab.click("Record it")
  tab
}

fn record_alone(scene: Scene, kind: Str, values: [Str]) -> BrowserTab {
  tab = step_form.open(scene)
  enter(tab, kind, values)
  tab.click("Record them")
  tab
}

fn latest_entry(tab: BrowserTab) -> List<Text> {
  tab.click("Record")
  tab.texts(css(".timeline > li:first-child :is(strong, li, a)"))
}

fn headings(tab: BrowserTab) -> List<Text> {
  tab.click("Rounds")
  tab.texts(css(".count-list h3"))
}

test "a change of employer reads the same, whichever form it came from" {
  play(() => {
    scene = third_seat_empty()
    tab = if each(false, true) {
      update_employer(scene, "Ben", "Elm")
    } else {
      record_alone(scene, "Change of employer", ["Ben", "Elm"])
    }

    expect scene.holders() == ["Ada", "Cleo", "Ben"]
    expect latest_entry(tab) == ["Ben's employer changed from Acme to Elm", "Ben wins seat 3"]
    expect headings(tab) == ["First count", "After Ben changed employer"]
  })
}

test "a resignation by itself in Record changes reads as any resignation does" {
  play(() => {
    tab = record_alone(third_seat_empty(), "Resignation", ["Ada"])
    expect tab.is_visible("That's on the record. Ben takes seat 1.")
    expect latest_entry(tab)
      == ["Ada resigned from seat 1", "Ben wins seat 1", "Seat 3 stays empty"]
    expect headings(tab) == ["First count", "After Ada resigned"]
  })
}

test "the same employer again closes the form under Update, and is refused in Record changes" {
  play(() => {
    scene = third_seat_empty()
    entries = scene.entries()
    expect update_employer(scene, "Ben", " Acme ").count(css("dialog")) == 0
    tab = record_alone(scene, "Change of employer", ["Ben"])
    expect tab.texts(css("dialog .form-error")) == ["That changes nothing."]
    expect scene.entries() == entries
  })
}

test "a move that's over the cap is told how to make room, at an employer or in a group" {
  play(() => {
    scene = third_seat_empty()
    expect update_employer(scene, "Cleo", "Acme").texts(css("dialog .form-error")) == [
      "That would put Acme over the cap, so Cleo or a member who works there has to resign. If it's one who works there, say in their resignation that Cleo is joining Acme.",
    ]

    scene.record([:link("Oak", "Acme")])
    expect update_employer(scene, "Cleo", "Oak").texts(css("dialog .form-error")) == [
      "That would put the Acme group over the cap, with Ada and Cleo. One of them must resign. Use Record changes to save a resignation and this move together.",
    ]
  })
}
