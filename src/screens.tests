// How scenes work the controls and read the screens that several features share.
import test_tabs { BrowserTab, css }

// ## A quantity's fields

pub fn enter(tab: BrowserTab, count: Str, unit: Str) {
  tab.type("How many", count)
  tab.click(unit)
}

// ## The pick list

// Every line's packs, what to open for them, and its cautions.
pub fn plans(tab: BrowserTab) -> List<Text> { tab.texts(css(".packs strong, .opening, .caution")) }

fn row(id: Str) -> Text { ".picks li:has(a[href='/orders/{id}'])" }

pub fn pick_shown(tab: BrowserTab, id: Str) -> List<Text> {
  tab.texts(css("{row(id)} :is(.packs strong, .opening)"))
}

pub fn fill_button(id: Str) -> Text { css("{row(id)} button:not(.ghost)") }

pub fn is_told_of_change(tab: BrowserTab) -> Bool {
  tab.texts(css("#notices"))
    .any(text => text.contains("has changed") or text.contains("just changed"))
}

// ## The question of "Mark all filled"

// `line` counts from 1.
pub fn cautions_at(tab: BrowserTab, line: Int) -> List<Text> {
  tab.texts(css(".trolley > li:nth-child({line}) .caution"))
}
