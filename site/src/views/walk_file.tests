import test_tabs { css }
import ./helpers { answer_stop, open_page, write_note }

test "the walk's file has what the Walk tab shows, and each note as one cell" with test_tabs {
  set_time_limit(120s)
  written = `Ojan takana, "kuusikko"? Käy itäpuolelta`
  tab = open_page()
  write_note(tab, 1248, written)
  answer_stop(tab, 2294, "No boundary")
  tab.click("Download the walk")
  file = tab.downloads()[0]
  expect file.name == "parcel-1-walk.csv" and file.body.starts_with([0xef, 0xbb, 0xbf])
  rows = csv.rows(file.text(), ',')
  expect rows.size == 6 and rows[0] == headings
  expect rows[2] == ["1248", "Possible", "360", "24.6", "540", "25.1", "no", "yes", written]
  for i, shown in tab.texts(css(".visit")) {
    row = rows[i + 1]
    (first, second) = (words.doubt(row[6] == "yes"), words.doubt(row[7] == "yes"))
    expect shown.replace(",", "")
      == "{row[0]} m {row[1]} 50 m before {row[2]}/ha · {row[3]} m{first} 50 m after {row[4]}/ha · {row[5]} m{second}"
  }
}

fn row_for(note: Str) -> List<Text> {
  csv.rows(as_csv([Stop { at: 500, state: :note, note }], []), ',')[1]
}

expect row_for("oja; kivi") == ["500", "Note", "0", "", "0", "", "no", "no", "oja; kivi"]

test "a spreadsheet can't run a note as a formula, or turn it into a date" {
  note = each("=1+1", "3-4")
  expect row_for(note)[8] == "'{note}"
}
