// The stops to make on foot, in order along the strip.
import ../rules/stand_fixes { Answer }
import ../rules/stops { Stop }
import ../rules/strip { Span }
import ../rules/trees { Group }
import ../state/camera
import ../state/notebook
import ../state/parcel
import ../state/walk
import ./button_as_drawn { ButtonAsDrawn }
import ./entry_timing
import ./new_stop { NewStop }
import ./note_field { NoteField }
import ./refusal_messages
import ./walk_file { DownloadWalk }
import ./words

pub view WalkPanel() {
  <div class="stack" id="walk" tabindex="-1">
    <p class="muted">
      "A Doubtful stop is a boundary that may not be real, and a Possible one is where one may be missing. The list can miss mistakes, so look about you between the stops too."
    </p>
    <DownloadWalk/>
    if walk.all.is_empty() {
      <p>"This parcel has no stops."</p>
    } else {
      <ol aria-label="Stops" key={parcel.number}>
        for stop in walk.all key stop.at {
          <StopRow stop={stop}/>
        }
      </ol>
    }
    <NewStop/>
  </div>
}

view StopRow(stop: Stop) {
  <li class.answered={stop.state.is_answered}>
    <ButtonAsDrawn class="plain visit" data-at={stop.at} on.press={visit(stop)}>
      <span class="title">
        <b>{words.place(stop.at)}</b>" "<span class="state">{stop.state.label}</span>
      </span>
      <Side label="before" span={stop.before()}/>
      <Side label="after" span={stop.after()}/>
    </ButtonAsDrawn>
    <div class="pair">
      for given in Answer.all {
        <ButtonAsDrawn
          aria-label="{given.label} at {words.place(stop.at)}"
          aria-pressed={stop.state == stops.state_of(given)}
          on.press={if stop.state != stops.state_of(given) { answer(stop, given) }}
        >
          {given.label}
        </ButtonAsDrawn>
      }
    </div>
    <NoteField
      label="Note at {words.place(stop.at)}"
      field={walk.note_field(stop.at)}
      entered={stop.note}
      on.enter={entry_timing.at_enter_key()}
    />
  </li>
}

fn answer(stop: Stop, given: Answer) { refusal_messages.warn(notebook.answer(stop.at, given)) }

view Side(label: Str, span: Span) {
  group = Group(span, parcel.survey.trees)

  <span class="side">
    <small>"{words.place(span.meters())} {label} "</small>
    "{words.density(group)} · {words.mean_height_of(group)}"
  </span>
}

fn visit(stop: Stop) {
  camera.show_place(stop.at)
  Window.scroll_into_view("viewer")
}
