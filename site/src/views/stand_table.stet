// A row for each stand, to sort, and to take into the field as a file.
import browser
import csv
import fields
import icons { Icon }
import viewport as screen
import extra/data_table { Column, Width, column }
import ../picture/viewport { Viewport }
import ../rules/stands { Stage }
import ../rules/trees { Group }
import ../state/camera
import ../state/parcel
import ../state/selection
import ./words

// This is in pixels, and is the 34rem below which the style sheets take the window for a phone.
const narrow_below = 544

// Heights are in centimeters.
pub data StandRow {
  number: Int,
  stage: Stage,
  start: Int,
  end: Int,
  trees: Int,
  per_hectare: Int,
  mean_height: Int?,
  is_mean_uncertain: Bool,
  tallest: Int?,
  is_tallest_uncertain: Bool,
  uncertain: Int,
}

pub StandRow is fields.Fields

fn StandRow.new(index: Int, stand: Group) -> StandRow {
  StandRow {
    number: index + 1,
    stage: stands.stage_of(stand),
    start: stand.span.start,
    end: stand.span.end,
    trees: stand.trees.size,
    per_hectare: stand.per_hectare() else 0,
    mean_height: stand.mean_height(),
    is_mean_uncertain: stand.is_mean_uncertain(),
    tallest: stand.tallest()?.height,
    is_tallest_uncertain: stand.tallest()?.is_uncertain else false,
    uncertain: stand.uncertain(),
  }
}

// Each is named for its field of StandRow, and they're in a wide window's order. On a phone of 390
// pixels the first six places fit, and the rest are a scroll away.
table StandColumn | label: Str    | wide_width: Width? | narrow_width: Width | narrow_place: Int {
  number          | "Stand"       | 80                 | 50                  | 1
  stage           | "Stage"       | 176                | 96                  | 2
  start           | "From"        | none               | 58                  | 3
  end             | "To"          | none               | 58                  | 4
  trees           | "Trees"       | none               | 50                  | 5
  per_hectare     | "Per hectare" | none               | 64                  | 7
  mean_height     | "Mean height" | none               | 58                  | 6
  tallest         | "Tallest"     | none               | 60                  | 8
  uncertain       | "Uncertain"   | none               | 76                  | 9
}

fn wide_columns() -> List<Column> {
  StandColumn.all.map(it => column(it.name, it.label, width: it.wide_width))
}

fn narrow_columns() -> List<Column> {
  in_order = StandColumn.all.sorted_by(it => it.narrow_place)
  in_order.map(it => column(it.name, it.label, width: it.narrow_width))
}

pub view StandTable() {
  live rows = List.filled_by(parcel.survey.stands.size, i => StandRow(i, parcel.survey.stands[i]))
  live is_narrow = screen.width < narrow_below
  live columns = if @is_narrow { narrow_columns() } else { wide_columns() }
  live table = data_table.table(@rows, row => "{row.number}", @columns, is_paged: false)

  <section class="stand-table" class.is-narrow={@is_narrow} aria-label="Stands">
    <header class="row">
      <h2>"Stands"</h2>
      <button
        class="end"
        on.click={Files.download(File([as_csv(@rows)], "parcel-{parcel.number}-stands.csv"))}
      >
        <Icon name={icons.download}/>"Download CSV"
      </button>
    </header>
    if @is_narrow { <small>"Scroll sideways for more figures."</small> }
    <data_table.Table table={@table} label="Stands" cards={false} class="pin-first">
      view cell(row, field) { <StandCell row={row} field={field}/> }
    </data_table.Table>
  </section>
}

view StandCell(row: StandRow, field: Str) {
  shown = StandColumn.from_name(field) else panic("each column is a StandColumn")

  match shown {
    :number => <button
      class="link row-link"
      aria-label="Show stand {row.number}"
      aria-current={selection.stand_index == row.number - 1}
      on.click={show(row.number - 1)}
    >
      "{row.number}"
    </button>
    :stage => <span><i class="swatch" style.color={row.stage.color}></i>{row.stage.label}</span>
    :start => "{words.place(row.start)}"
    :end => "{words.place(row.end)}"
    :trees => "{row.trees.with_commas()}"
    :per_hectare => "{row.per_hectare.with_commas()}"
    :mean_height => "{words.short_length(row.mean_height)}{words.doubt(row.is_mean_uncertain)}"
    :tallest => "{words.short_length(row.tallest)}{words.doubt(row.is_tallest_uncertain)}"
    :uncertain => "{row.uncertain.with_commas()}"
  }
}

fn show(index: Int) {
  selection.pick_stand(index)
  camera.glide_to(Viewport.showing(parcel.survey.stands[index].span))
  Window.scroll_into_view("viewer")
}

fn as_csv(rows: [StandRow]) -> Text {
  var file = csv.Writer.for_people(',')
  file.write_row([
    "stand", "stage", "from_m", "to_m", "trees", "trees_per_ha", "mean_height_m", "tallest_m",
    "uncertain_heights", "tallest_is_uncertain", "mean_is_uncertain",
  ])
  for row in rows {
    file.write_row([
      "{row.number}",
      row.stage.label,
      "{row.start}",
      "{row.end}",
      "{row.trees}",
      "{row.per_hectare}",
      row.mean_height.map(words.tenths) else "",
      row.tallest.map(words.tenths) else "",
      "{row.uncertain}",
      words.yes_or_no(row.is_tallest_uncertain),
      words.yes_or_no(row.is_mean_uncertain),
    ])
  }

  file.take_text()
}
