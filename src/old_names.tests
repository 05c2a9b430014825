// What happens to an employer's old name once it has been renamed.
import calls { Seen }
import tasks
import test_tabs { css }
import server/scenarios { kill, start, wait }
import ./main { play }
import ./renaming
import ./scene { drafted, three_seated }
import ./step_form { enter }
import ./steps { Request }

with scenarios

const refusal = "Birch was renamed Rowan, so nothing was saved."

test "an old name is refused in a change of employer, and on either side of a change of owner" {
  play(() => {
    scene = three_seated(devs_employer: none)
    before_the_rename = scene.council()
    scene.as_tess().rename("Birch", "Rowan")
    if each(false, true) {
      kill()
      start([])
    }

    (council, entries) = (scene.council(), scene.entries())
    refused: List<List<Request>> = [
      [scene.hiring("Cleo", "BIRCH")],
      [scene.hiring("Ben", "b.i.r.c.h")],
      [:link("Cedar", "Birch")],
      [:link("Birch", "Holdco")],
      [:link("Birch", none), scene.hiring("Eva", "Fir")],
      [scene.hiring("Eva", "Birch"), scene.resigning("Ada")],
    ]
    for requests in refused {
      expect scene.record(requests) fails e and e.message == refusal
    }

    expect scene.hire("Cleo", "BIRCH") fails e and e.message == refusal
    expect scene.council() == council and scene.entries() == entries
  })
}

test "renaming an employer to an old name frees it" {
  play(() => {
    scene = three_seated(devs_employer: none)
    scene.rename("Elm", "Oak")
    scene.rename("Oak", "Elm")
    scene.hire("Eva", "")
    scene.hire("Finn", "Elm")
    expect scene.hire("Eva", "Oak") fails e
      and e.message == "Oak was renamed Elm, so nothing was saved."
  })
}

test "a respelling, or a rename in a draft, leaves the name free" {
  play(() => {
    scene = three_seated(devs_employer: none)
    scene.rename("Elm", "ELM")
    scene.hire("Eva", "")
    scene.hire("Finn", "Elm")
    expect scene.candidate("Finn").employer?.name == "Elm"
  })

  play(() => {
    scene = drafted()
    scene.rename("Birch", "Rowan")
    scene.open()
    scene.hire("Dev", "Birch")
    expect scene.candidate("Dev").employer?.name == "Birch"
  })
}

test "a refusal gives today's name too, if the employer has been renamed again" {
  play(() => {
    scene = three_seated(devs_employer: none)
    for (from, to) in [("Birch", "Rowan"), ("Rowan", "Oak"), ("Elm", "Rowan")] {
      scene.rename(from, to)
    }

    expect scene.hire("Eva", "Birch") fails e
      and e.message == "Birch was renamed Rowan (now Oak), so nothing was saved."
  })
}

test "a move that races its employer's rename is either renamed too or refused" {
  play(() => {
    scene = three_seated(devs_employer: none)
    (tess, council) = (scene.as_tess().secretary, scene.council())
    rename = Server.renaming.rename(scene.id, Seen.of(council.employers()), "Birch", "Rowan")
    move = Server.steps.record(scene.id, Seen.of(council), [scene.hiring("Eva", "Birch")])
    simulate(only: [], () => {
      replies = tasks.map_index(2, i => {
        if i == 0 { tess.post_call(rename) } else { scene.secretary.post_call(move) }
      })

      has_moved = replies[1].status() == 200
      expect replies[0].status() == 200 and (has_moved or replies[1].contains(refusal))
      expect scene.candidate("Eva").employer?.name == if has_moved { "Rowan" } else { "Elm" }
    })
  })
}

// ## Through the page

// The form is opened after the rename, or before it, when the page may or may not have heard of it.
type Opened = after | before_unheard | before_heard

test "Record changes says what an old name was renamed to, at every press" with test_tabs {
  play(() => {
    (scene, opened) = (three_seated(devs_employer: none), Opened.all[each(0..3)])
    if opened is :after { scene.as_tess().rename("Birch", "Rowan") }
    tab = step_form.open(scene)
    enter(tab, "Change of employer", ["Cleo", "BIRCH"])
    if opened is not :after { scene.as_tess().rename("Birch", "Rowan") }
    if opened is :before_heard { wait(20s) }

    // The press after the page hears of the rename is stopped, as for any change.
    advice = " The election has changed since you opened this form, so check the rest too."
    for is_stopped in [opened is :before_heard, opened is :before_unheard, false] {
      tab.click("Record them")
      expect tab.texts(css("dialog .form-error"))
        == [refusal + if is_stopped { advice } else { "" }]
    }

    expect scene.entries().last()?.event is some(:renamed(_))
  })
}

test "so does the form for one change of employer" with test_tabs {
  play(() => {
    (scene, opened) = (three_seated(devs_employer: none), Opened.all[each(0..3)])
    if opened is :after { scene.as_tess().rename("Birch", "Rowan") }
    tab = scene.secretary.open_tab(scene.address())
    tab.click("Update Cleo")
    tab.click("Change employer")
    tab.type("Employer", "BIRCH")
    tab.press("tab")
    if opened is not :after { scene.as_tess().rename("Birch", "Rowan") }
    if opened is :before_heard { wait(20s) }
    for _ in 0..2 {
      tab.click("Record it")
      expect tab.texts(css("dialog .form-error")) == [refusal]
    }

    expect scene.entries().last()?.event is some(:renamed(_))
  })
}
