// The list of the surveyor's corrections to this parcel, each of which she can visit or take back.
import icons { Icon }
import ../picture/viewport { Viewport }
import ../rules/crown_fixes { CrownFix }
import ../rules/stand_fixes { StandFix }
import ../rules/strip { Point }
import ../rules/trees
import ../state/camera
import ../state/notebook
import ../state/parcel
import ./clicks
import ./words

pub view CorrectionsPanel() {
  fixes = notebook.corrections

  <div class="stack" id="corrections" tabindex="-1">
    if fixes.count() == 0 and not notebook.is_unreadable {
      <p class="muted">
        "You haven't corrected this parcel yet. Click a stand or a tree to split or merge it. What you do is listed here, and saved in this browser."
      </p>
    }
    if not fixes.stands.is_empty() {
      <h3>"Stands"</h3>
      <ul class="list">
        for i, fix in fixes.stands key i {
          <Correction
            label={describe_stand_fix(fix)}
            is_shown={parcel.survey.shows_stand_fix(fix)}
            on.visit={visit_stand_fix(fix)}
            on.take_back={notebook.take_back_stand_fix(i, fix)}
          />
        }
      </ul>
    }
    if not fixes.crowns.is_empty() {
      <h3>"Trees"</h3>
      <ul class="list">
        for i, fix in fixes.crowns key i {
          <Correction
            label={describe_crown_fix(fix)}
            is_shown={parcel.survey.shows_crown_fix(fix)}
            on.visit={visit_crown_fix(fix)}
            on.take_back={notebook.take_back_crown_fix(i, fix)}
          />
        }
      </ul>
    }
    if not fixes.notes.is_empty() {
      <h3>"Notes"</h3>
      <ul class="list">
        for i, note in fixes.notes key i {
          <Correction
            label="Note at {words.place(note.at)}"
            detail={note.text}
            is_shown={true}
            on.visit={camera.show_place(note.at)}
            on.take_back={notebook.take_back_note(i, note)}
          />
        }
      </ul>
    }
  </div>
}

view Correction(label: Str, detail: Str = "", is_shown: Bool, on.visit, on.take_back) {
  <li>
    <div>
      <button class="link" on.click={on.visit()}>{label}</button>
      if not detail.is_empty() { <small class="detail">{detail}</small> }
      if not is_shown { <small>"You've changed this since."</small> }
    </div>
    <button
      class="ghost icon small"
      aria-label="Take back: {label}"
      data-tip="Take back"
      on.click={if clicks.is_single(event) { on.take_back() }}
    >
      <Icon name={icons.x}/>
    </button>
  </li>
}

fn describe_stand_fix(fix: StandFix) -> Text {
  match fix {
    :split(at) => "Split at {words.place(at)}"
    :merge(span) => "Merged {words.stretch(span)}"
    :move(from, to) => "Moved {words.place(from)} to {words.place(to)}"
    :answer(at, given) => "Answered “{given.label}” at {words.place(at)}"
  }
}

fn describe_crown_fix(fix: CrownFix) -> Text {
  match fix {
    :split(_, added) => "Split a crown at {words.spot(added)}"
    :merge(_, absorbed) => "Merged crowns at {words.spot(absorbed.top())}"
    :remove(top) => "Not a tree at {words.spot(top)}"
  }
}

fn visit_stand_fix(fix: StandFix) {
  span = fix.span()
  camera.glide_to(Viewport.around(F64(span.start + span.end) / 2.0, F64(span.meters()) + 150.0))
}

fn visit_crown_fix(fix: CrownFix) {
  top: Point = match fix {
    :split(_, point) | :remove(point) => point
    :merge(kept, _) => kept.top()
  }

  camera.show_crown(trees.measure(top, parcel.scan.ground, parcel.settings.hits_needed))
}
