import test_tabs { BrowserTab, css, wait }
import ./helpers {
  axis, click_and_settle, expected_trees, in_meters, open_page, readout, set_dial, starts,
  table_column, usual_starts, within,
}

with test_tabs

test "the table and its file give each stand's figures, and account for every tree" {
  set_time_limit(120s)
  all = expected_trees()
  tab = open_page()
  tab.click("Download CSV")
  lines = tab.downloads()[0].text().lines()
  rows = tab.texts(css(".stand-table tbody tr:has(td + td)"))
  expect starts(tab) == usual_starts and lines.size == 15
  expect table_column(tab, 5).sum() == all.size

  stages = [
    "Saplings", "Middle-aged", "Open", "Young", "Saplings", "Young", "Middle-aged", "Mature",
  ]
  for i, stage in stages {
    (start, end) = (usual_starts[i], usual_starts[i + 1])
    heights = within(all, start, end).map(tree => tree.height)
    density = (F64(heights.size) * 1000.0 / F64(end - start)).round().to_int_clamped()
    (mean, tallest) = (in_meters(heights.sum() / heights.size), in_meters(heights.max() else 0))
    uncertain = within(all, start, end).count(tree => tree.is_uncertain)
    is_doubtful = within(all, start, end).max_by(tree => tree.height)?.is_uncertain == true
    (mark, answer) = if is_doubtful { ("?", "yes") } else { ("", "no") }
    (mean_mark, mean_answer) = if uncertain > heights.size / 2 { ("?", "yes") } else { ("", "no") }
    figures = "{i + 1} {stage} {start} {end} {heights.size} {density} {mean}"
    expect rows[i].replace(",", "").replace(" m", "")
      == "{figures}{mean_mark} {tallest}{mark} {uncertain}"
    expect lines[i + 1].replace(",", " ")
      == "{figures} {tallest} {uncertain} {answer} {mean_answer}"
    if i == 7 {
      expect is_doubtful and tab.texts(css(".band small"))[0] == "{mean} m? · {density}/ha"
    }
  }
}

test "a stand's mean is doubted alike in the table, the file, the band, its panel and the cursors" {
  set_time_limit(120s)
  tab = open_page()
  tab.click("Download CSV")
  lines = tab.downloads()[0].text().lines()
  expect lines[0].ends_with(",tallest_is_uncertain,mean_is_uncertain")
  expect lines.filter(line => line.ends_with(",yes")).map(line => line.cut(',').0)
    == ["4", "8", "12"]
  expect lines.count(line => line.ends_with(",no")) == 11 and not lines.any(line => line.has('?'))

  means = tab.texts(css(".stand-table tbody td:nth-child(7)"))
  expect means.count(mean => mean.ends_with("?")) == 3
  for (number, mean) in [(2, "18.9 m"), (4, "11.9 m?"), (8, "25.0 m?"), (12, "11.4 m?")] {
    click_and_settle(tab, "Show stand {number}")
    tab.click("Cursors to its ends")
    expect means[number - 1] == mean
      and tab.texts(css("#stand dd"))[3] == mean
      and readout(tab)[3] == mean
    expect tab.texts(css(".band [aria-pressed=true] small"))[0].starts_with("{mean} · ")
  }
}

// A stand's cells that are wholly on the screen, and whose text isn't cut short.
fn in_sight(tab: BrowserTab, stand: Int) -> List<Text> {
  var seen = List<Text>()
  frame = tab.bounding_box(css(".data-table"))
  for column in 1..=9 {
    cell =
      css(".stand-table tbody tr:has([aria-label='Show stand {stand}']) td:nth-child({column})")
    box = tab.bounding_box(cell)
    is_inside = box.x >= frame.x - 0.5 and box.x + box.width <= frame.x + frame.width + 0.5
    if is_inside and not tab.overflows_horizontally(cell) { seen.extend(tab.texts(cell)) }
  }

  seen
}

test "a phone shows each stand's ends, trees and mean height, and scrolls to the rest" {
  set_time_limit(120s)
  tab = open_page()
  tab.resize(390, 800)
  wait(1s)
  tab.hover("Show stand 7")
  expect not tab.overflows_horizontally(css("html"))
  for i in 1..=9 {
    expect not tab.overflows_horizontally(css(".stand-table th:nth-child({i}) span"))
  }

  expect in_sight(tab, 7) == ["7", "Middle-aged", "942 m", "1,110 m", "99", "18.9 m"]
  expect in_sight(tab, 12) == ["12", "Young", "1,900 m", "2,130 m", "341", "11.4 m?"]
  tab.scroll_by(css(".data-table"), 1000.0, 0.0)
  wait(1s)
  rest = in_sight(tab, 12)
  expect rest[0] == "12" and rest[rest.size - 3..] == ["1,483", "13.9 m?", "291"]
}

test "a row shows its own stand, however the table is sorted" {
  set_time_limit(120s)
  tab = open_page()
  tab.click("Per hectare")
  expect table_column(tab, 6).is_sorted() and starts(tab) != usual_starts
  click_and_settle(tab, "Show stand 3")
  expect tab.attribute("Stand 3", "aria-pressed") == "true"
  expect axis(tab).has("300 m")
}

test "the file keeps the strip's order when the table is sorted, and an empty stand has no heights" {
  set_time_limit(120s)
  tab = open_page()
  set_dial(tab, "Lowest tree", 15)
  tab.click("Per hectare")
  tab.click("Download CSV")
  expect table_column(tab, 1) == [1, 3, 6, 7, 5, 4, 2]
  for column in [7, 8] {
    expect tab.texts(css(".stand-table tbody td:nth-child({column})"))[0] == "–"
  }

  file = tab.downloads()[0]
  rows = file.text().lines()[1..]
  expect file.name == "parcel-1-stands.csv"
  expect rows.map(row => row.cut(',').0) == ["1", "2", "3", "4", "5", "6", "7"]
  expect rows[0] == "1,Open,0,114,0,0,,,0,no,no"
}
