// The walk as a file, to take into the field.
import browser
import csv { ColumnFormat }
import icons { Icon }
import ../rules/stops { Stop }
import ../rules/trees { Group, Tree }
import ../state/parcel
import ../state/walk
import ./words

// Without this, Excel garbles the ä and ö in her notes.
const byte_order_mark = "\u{feff}"

const headings: List<Text> = [
  "place_m", "state", "before_trees_per_ha", "before_mean_height_m", "after_trees_per_ha",
  "after_mean_height_m", "before_mean_is_uncertain", "after_mean_is_uncertain", "note",
]

pub view DownloadWalk() {
  <button on.click={download()}><Icon name={icons.download}/>"Download the walk"</button>
}

fn download() {
  Files.download(File([as_csv(walk.all, parcel.survey.trees)], "parcel-{parcel.number}-walk.csv"))
}

fn as_csv(all: [Stop], standing: [Tree]) -> Text {
  formats = headings.map(heading => if heading == "note" { ColumnFormat.words } else { :general })
  var file = csv.Writer.for_people(',', columns: formats)
  file.write_row(headings)
  for stop in all {
    (before, after) = (Group(stop.before(), standing), Group(stop.after(), standing))
    file.write_row([
      "{stop.at}",
      stop.state.label,
      density(before),
      mean_height(before),
      density(after),
      mean_height(after),
      words.yes_or_no(before.is_mean_uncertain()),
      words.yes_or_no(after.is_mean_uncertain()),
      stop.note,
    ])
  }

  "{byte_order_mark}{file.take_text()}"
}

fn density(side: Group) -> Text { side.per_hectare().map(count => "{count}") else "" }

fn mean_height(side: Group) -> Text { side.mean_height().map(words.tenths) else "" }
