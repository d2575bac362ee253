// Reads the page's words, and judges its colors.
import shading { Vec2, vec2 }
import test_tabs { BrowserTab, TestColor, css }
import ./pointing { color_at }

pub fn has_card(tab: BrowserTab) -> Bool { tab.count(css(".fish-card")) == 1 }

// What the card says that its fish is doing.
pub fn plight_on_card(tab: BrowserTab) -> Text { tab.texts(css(".fish-card p")).join("") }

// The card's air, and its company.
pub fn card_footer(tab: BrowserTab) -> List<Text> { tab.texts(css(".fish-card footer > *")) }

// The card says "Air: 12,345 of 20,000".
pub fn air_on_card(tab: BrowserTab) -> Int {
  number_in(tab.texts(css(".fish-card small")).join(" ").replace(",", ""), 1)
}

pub fn row_names(tab: BrowserTab) -> List<Text> { tab.texts(css(".roll .name")) }

pub fn chosen_rows(tab: BrowserTab) -> List<Text> { tab.texts(css(".roll [aria-pressed=true]")) }

pub fn number_in(words: Str, position: Int) -> Int {
  words.words().list()[position].to_int() else panic("that isn't a number")
}

// The number that each of these elements begins with.
pub fn first_numbers(tab: BrowserTab, selector: Str) -> List<Int> {
  tab.texts(css(selector)).map(words => number_in(words, 0))
}

pub fn is_bronze(color: TestColor) -> Bool { color.r > 90 and color.r > color.b + 25 }

pub fn brightness(color: TestColor) -> Int { color.r + color.g + color.b }

pub fn is_leaf_green(color: TestColor) -> Bool { color.g > color.r + 15 and color.g > color.b + 45 }

pub fn is_slate(color: TestColor) -> Bool { color.b > color.r + 10 and color.b > color.g }

// Whether the followed fish is here, going by the bright collar that's drawn around it.
pub fn is_collared(tab: BrowserTab, at: Vec2) -> Bool {
  [vec2(3.4, 0), vec2(-3.4, 0), vec2(0, 3.4)].all(
    side => brightness(color_at(tab, at + side)) > 400
  )
}
