// Steps that the page tests share, for reading back what any screen shows.
import test_tabs { BrowserTab, css }
import ./fruit { Fruit }
import ./sketch
import ./words

pub fn heading(tab: BrowserTab) -> Text { tab.texts(css("h1")).join("|") }

// Whether the one picture in an element has this fruit's outline, stripes and description.
pub fn shows(tab: BrowserTab, within: Str, fruit: Fruit) -> Bool {
  body = sketch.body_of(fruit)
  tab.attribute(css("{within} .skin"), "d") == some(body.outline())
    and tab.attribute(css("{within} .stripes"), "d") == some(body.stripes(fruit.rind))
    and tab.attribute(css("{within} .picture"), "aria-label") == some(words.describe(fruit))
}

// The outline, the stripes and the color of each of the six fruit in these rows of a crate.
pub fn pictures(tab: BrowserTab, rows: Str) -> List<(Text?, Text?, Text?)> {
  expect tab.count(css(rows)) == 6
  List.filled_by(6, i => {
    within = "{rows}:nth-child({i + 1})"
    (skin, stripes) = (css("{within} .skin"), css("{within} .stripes"))
    (tab.attribute(skin, "d"), tab.attribute(stripes, "d"), tab.attribute(skin, "fill"))
  })
}

const phone_width = 390

pub fn resize_to_phone(tab: BrowserTab) { tab.resize(phone_width, 800) }

pub fn expect_to_fit(tab: BrowserTab, width: Int = phone_width) {
  expect not tab.overflows_horizontally(
    css("html, dialog, .pairs, .camps, .seats, .sway li, .sway small")
  )

  // The page clips what's too wide for it, so each thing has to be measured.
  things = "button, input, label, h1, h2, p, small, dt, dd, td, .tag"
  for box in tab.bounding_boxes(css("dialog, :is(main, dialog) :is({things})")) {
    expect box.x >= 0.0 and box.x + box.width <= F64(width)
  }
}
