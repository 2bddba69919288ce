// The figures for the trees between the cursors.
import icons { Icon }
import ../picture/shading
import ../rules/trees { Group }
import ../state/cursors { Cursor }
import ./place_field { PlaceField }
import ./words

pub view Readout() {
  <div class="readout" role="group" aria-label="Between the cursors">
    <div class="places">
      for cursor in Cursor.all {
        <label class="input">
          <span class="letter">{cursor.letter}</span>
          <PlaceField
            field={:cursor(cursor)}
            entered="{cursors.place_of(cursor)}"
            aria-label="Cursor {cursor.letter}, in meters"
          />
          <span>"m"</span>
        </label>
      }
      <button
        class="icon"
        aria-label="Bring the cursors into view"
        data-tip="Bring the cursors into view"
        on.click={cursors.bring_into_view()}
      >
        <Icon name={icons.fold_horizontal}/>
      </button>
    </div>
    <Figures group={cursors.between} length_label="A to B"/>
    <Histogram counts={cursors.between.height_classes()}/>
  </div>
}

pub view Figures(group: Group, length_label: Str = "Length") {
  <dl class="figures">
    <div><dt>{length_label}</dt><dd>{words.place(group.span.meters())}</dd></div>
    <div><dt>"Trees"</dt><dd>{group.trees.size.with_commas()}</dd></div>
    <div><dt>"Density"</dt><dd>{words.density(group)}</dd></div>
    <div><dt>"Mean height"</dt><dd>{words.mean_height_of(group)}</dd></div>
    <div><dt>"Tallest"</dt><dd>{tallest_of(group)}</dd></div>
    <div>
      <dt>"Uncertain"</dt>
      <dd class.uncertain={group.uncertain() > 0}>{group.uncertain().with_commas()}</dd>
    </div>
  </dl>
}

fn tallest_of(group: Group) -> Text {
  if group.tallest() is some(tree) { words.height_of(tree) } else { "–" }
}

view Histogram(counts: [Int]) {
  most = max(counts.max() else 0, 1)

  <svg
    class="histogram"
    viewBox="0 0 170 46"
    role="img"
    aria-label="The number of trees of each height"
    tabindex="0"
    data-tip={describe_classes(counts)}
  >
    for i, count in counts key i {
      if count == 0 { continue }
      height = max(32.0 * F64(count) / F64(most), 1.0)
      color = shading.height_color((2 * i + 1) * trees.class_meters * 50)
      <rect
        x={i * 10}
        y={33.0 - height}
        width="9"
        height={height}
        fill="rgb({color.red} {color.green} {color.blue})"
        role="img"
        aria-label={describe_class(i, count)}
        data-tip={describe_class(i, count)}
      />
    }
    <line x1="0" x2="170" y1="33.5" y2="33.5"/>
    <text x="0" y="45">"0"</text>
    for meters in [10, 20, 30] {
      <text x={meters / trees.class_meters * 10} y="45" text-anchor="middle">"{meters} m"</text>
    }
  </svg>
}

// A bar's own tip takes a pointer, so the whole picture's has them all, for the keyboard.
fn describe_classes(counts: [Int]) -> Text {
  var parts = List<Text>()
  for i, count in counts {
    if count > 0 { parts.push(describe_class(i, count)) }
  }

  if parts.is_empty() { "No trees" } else { parts.join("\n") }
}

fn describe_class(index: Int, count: Int) -> Text {
  "{class_name(index)}: {count.with_noun("tree", "trees")}"
}

fn class_name(index: Int) -> Text {
  from = index * trees.class_meters
  if index == trees.class_count - 1 {
    "{from} m or more"
  } else {
    "{from}–{from + trees.class_meters} m"
  }
}
