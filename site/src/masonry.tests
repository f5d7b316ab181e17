import test_tabs { css }
import ./measuring
import ./playing { click_each, open_walled, view_box }

with test_tabs

const twelve_by_eight = "M-600.00 -400.00L600.00 -400.00L600.00 400.00L-600.00 400.00Z"

expect outline(:oblong(12, 8)) == twelve_by_eight

expect outline(:round(13))
  == "M650.00 0A650.00 650.00 0 0 1 -650.00 0A650.00 650.00 0 0 1 650.00 0Z"

test "the board shows the wall and dims what's outside, where nobody strolls" {
  tab = open_walled(:orchard, :oblong(12, 8))
  expect tab.count(css("#garden .wall")) == 1
  expect (tab.attribute(css(".veil"), "d") else "").ends_with(twelve_by_eight)
  expect tab.count(css(".stroller")) == 13 and tab.count(css(".fish")) == 0
  for number in 1..=13 {
    placed = tab.attribute(css(".stroller:nth-of-type({number})"), "transform") else ""
    [x, y] = (placed.cut('(').1 else "").cut(')').0.words().list().filter_map(it => it.to_float())
      else panic("it has no place")
    expect measuring.is_inside(:oblong(12, 8), Spot { x, y })
  }

  click_each(tab, ["New", "Orchard"])
  expect tab.count(css(".wall, .veil")) == 0
}

test "the view takes in the whole wall, and the pieces that are outside it" {
  tab = open_walled(:rose_court, :oblong(30, 4))
  [left, top, width, height] = view_box(tab) else panic("there's no view")
  expect left < -1536.0 and left + width > 1536.0 and top < -700.0 and top + height > 650.0
}

test "a drawing is cut off at the wall, and framed round it" {
  tab = open_walled(:orchard, :oblong(12, 8))
  file = playing.save_drawing(tab).text()
  expect file.contains(`viewBox="-766.00 -566.00 1532.00 1132.00"`)
  (before, some(after)) = file.cut_text(`<g clip-path="url(#inside-0)">`) else panic("it's not cut")
  expect before.contains("<clipPath id=\"inside-0\"><path d=\"{twelve_by_eight}\"")
  expect not before.contains(`class="tiles"`) and after.contains(`class="tiles"`)
  expect after.contains(`</g></g></g><g class="wall"`) and not file.contains("veil")
}

test "each of New's pictures is cut off at its own wall" {
  tab = open_walled(:orchard, :oblong(12, 8))
  tab.store(:unsent, "shelf", `{"plans": ["wall:4 d0:0,-1,0,-1", "p0:0,0,0,0"]}`)
  click_each(tab, ["New", "Lone star", "New"])
  expect tab.count(css(".earlier .choice")) == 3 and tab.count(css("dialog .wall")) == 2
  for (number, cut) in [(1, twelve_by_eight), (2, outline(:round(4)))] {
    choice = ".earlier .choice:nth-child({number})"
    expect tab.attribute(css("{choice} #inside-{number} path"), "d") == cut
    expect tab.attribute(css("{choice} [clip-path]"), "clip-path") == "url(#inside-{number})"
  }
}
