// Fills in the form Record changes, and reads it back. Its changes and their fields count from 0.
import test_tabs { BrowserTab, css }
import ./scene { Scene }

pub fn open(scene: Scene) -> BrowserTab {
  tab = scene.secretary.open_tab(scene.address())
  tab.click("Record changes")
  tab
}

pub fn field_in(change: Int, field: Int) -> Text {
  css(".change:nth-of-type({change + 1}) > div:nth-of-type({field + 1}) :is(input, select)")
}

// Adds a change to the form, and fills in its fields.
pub fn enter(tab: BrowserTab, kind: Str, values: [Str]) {
  change = tab.count(css(".change"))
  tab.click(kind)
  for field, value in values {
    tab.type(field_in(change, field), value)
    tab.press("tab")  // This closes the suggestions, which cover the buttons.
  }
}

// What's in a change's two fields.
pub fn entered(tab: BrowserTab, change: Int) -> List<Text> {
  [0, 1].map(field => tab.value(field_in(change, field)))
}
