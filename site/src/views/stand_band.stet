// The stands' names along the top of the chart.
import ../rules/stands
import ../rules/strip { Meter, Span }
import ../rules/trees { Group }
import ../state/camera
import ../state/parcel
import ../state/selection
import ./button_as_drawn { ButtonAsDrawn }
import ./words

pub view StandBand() {
  <div class="band" role="group" aria-label="Stands in view">
    for index, stand in parcel.survey.stands key index {
      <StandName index={index} stand={stand}/>
    }
  </div>
}

// A name is cut to the view, so that it stays in sight while any of its stand does.
view StandName(index: Int, stand: Group) {
  left = max(camera.shown.percent(F64(stand.span.start)), 0.0)
  right = min(camera.shown.percent(F64(stand.span.end)), 100.0)

  if left < right {
    stage = stands.stage_of(stand)
    <ButtonAsDrawn
      class="plain name"
      style.left="{left}%"
      style.width="{right - left}%"
      style.color={stage.color}
      aria-label="Stand {index + 1}"
      aria-pressed={selection.stand_index == index}
      on.press={selection.pick_place(middle_in_view(parcel.survey.stands[index].span))}
    >
      <b>"{index + 1}"</b>
      <span>" {stage.label}"</span>
      <small>" {words.mean_height_of(stand)} · {words.density(stand)}"</small>
    </ButtonAsDrawn>
  }
}

// A stand is picked at a place in view, since that's where it offers to be split.
fn middle_in_view(span: Span) -> Meter {
  (start, end) = (max(F64(span.start), camera.shown.start), min(F64(span.end), camera.shown.end()))
  ((start + end) / 2.0).to_int_clamped(span.start, span.end - 1)
}
