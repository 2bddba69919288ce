// The main picture: the strip from the side, and under it the same stretch from above.
import extra/gestures { Motion }
import extra/zoomable/buttons
import ../picture/paint { Angle }
import ../picture/picking
import ../picture/viewport { Frame, Pane, Viewport }
import ../rules/stands
import ../rules/strip
import ../state/camera
import ../state/parcel
import ../state/selection
import ./boundary_marks { BoundaryMarks }
import ./canvas { PointCanvas }
import ./choice_marks { ChoiceMarks }
import ./cursor_marks { CursorMarks }
import ./entry_timing
import ./stand_band { StandBand }
import ./stop_marks { StopMarks }
import ./tree_marks { CrownOutlines, Ruler, TopMarks }
import ./true_forest { TrueForest }

// Below this scale, in pixels to a meter, the numbers would pile up on each other.
const least_scale_for_choices = 9.0

pub view Chart() {
  <div class="chart">
    <SideView/>
    <PlanView/>
    <DistanceAxis/>
    <StandBand/>
    <BoundaryMarks/>
    <CursorMarks/>
  </div>
}

view SideView() {
  <div class="side-view">
    <Pannable id="side" label="The strip from the side" on.tap={pick(camera.frame, :side, value)}>
      <svg class="fill" aria-hidden="true">
        <path class="soil" d={soil_outline(camera.frame)}/><CrownOutlines frame={camera.frame}/>
      </svg>
      <PointCanvas frame={camera.frame} angle={:side} on.resize={camera.resize(value.0, value.1)}/>
      <svg class="fill" aria-hidden="true">
        <LevelLines frame={camera.frame}/>
        <StopMarks frame={camera.frame}/>
        <TopMarks frame={camera.frame}/>
        if camera.frame.x_scale >= least_scale_for_choices {
          <ChoiceMarks frame={camera.frame} angle={:side}/>
        }
        if selection.tree is some(tree) { <Ruler frame={camera.frame} tree={tree}/> }
        <LevelNumbers frame={camera.frame}/>
      </svg>
    </Pannable>
    <TrueForest/>
    <p class="caption" id="scale">{scale_note(camera.frame)}</p>
    <buttons.Buttons
      can_zoom_in={camera.shown.width > viewport.least_width}
      can_zoom_out={camera.shown.width < viewport.full_width}
      on.zoom={camera.zoom(value)}
    />
  </div>
}

view PlanView() {
  var height = 80.0
  live frame = camera.shown.plan_frame(Pane { width: camera.pane.width, height: @height })

  <div class="plan-view">
    <Pannable id="plan" label="The strip from above" on.tap={pick(@frame, :above, value)}>
      <PointCanvas frame={@frame} angle={:above} on.resize={@height = value.1}/>
    </Pannable>
    <p class="caption" id="plan-scale">"From above, 10 m wide, {plan_scale_note(@frame)}"</p>
  </div>
}

// A picture that's panned by a drag or the arrow keys, and zoomed by the wheel, a pinch, + and -.
view Pannable(id: HtmlName, label: Str, on.tap: (F64, F64), children: view()) {
  var pointers = gestures.Pointers.new()

  fn press_key(event: KeyEvent) {
    motion = gestures.key(event, camera.pane.width, camera.pane.height) else return
    event.prevent_default()
    if motion.scale == 1.0 { camera.follow(motion) } else { camera.zoom(motion.scale) }
  }

  <div
    id={id}
    class="pannable fill"
    role="application"
    aria-label={label}
    tabindex="0"
    on.pointerdown={if event.button == 0 { @pointers.press(event) }}
    on.pointermove={if @pointers.move(event) is some(motion) { camera.follow(motion) }}
    on.pointerup={
      if @pointers.lift(event) { on.tap((event.x, event.y)) } else { entry_timing.after_pan() }
    }
    on.pointercancel={@pointers.cancel(event)}
    on.wheel.prevent={camera.follow(wheel_motion(event))}
    on.keydown={press_key(event)}
    on.dblclick={zoom_to_picked()}
  >
    children()
  </div>
}

// A click on a crown picks its tree, and one anywhere else picks the stand.
fn pick(frame: Frame, angle: Angle, spot: (F64, F64)) {
  if picking.tree_at(parcel.survey.trees, frame, angle, spot.0, spot.1) is some(tree) {
    return selection.pick_tree(tree.top)
  }

  along = (frame.distance_at(spot.0) * 100.0).to_int_clamped(0, strip.length - 1)
  selection.pick_place(stands.place_near(parcel.survey.stands, along))
}

fn zoom_to_picked() {
  if selection.tree is some(tree) {
    camera.show_crown(tree)
  } else if selection.place is some(at) {
    camera.glide_to(Viewport.around(F64(at), camera.shown.width / 3.0))
  }
}

// The wheel zooms, but a sideways swipe on a trackpad pans.
fn wheel_motion(event: PointerEvent) -> Motion {
  gestures.wheel(event, always_zooms: event.dy.abs() > event.dx.abs())
}

view LevelLines(frame: Frame) {
  for level in levels_in(frame) {
    y = frame.y(F64(level))
    <line class="level" x1="0" x2="100%" y1={y} y2={y}/>
  }
}

// Each is on a plate of its own, since the forest may be as bright as any text.
view LevelNumbers(frame: Frame) {
  for level in levels_in(frame) {
    y = frame.y(F64(level))
    <rect class="level" x="4" y={y - 16.0} width="28" height="16" rx="4"/>
    <text class="level" x="18" y={y - 4.0}>"{level}"</text>
  }
}

fn levels_in(frame: Frame) -> List<Int> {
  (lowest, highest) = (frame.level_at(frame.pane.height - 6.0), frame.level_at(44.0))
  viewport.ticks(lowest, highest, 40.0 / frame.y_scale)
}

fn soil_outline(frame: Frame) -> Text {
  (width, height) = (frame.pane.width, frame.pane.height)
  corners = List.filled_by(241, i => {
    x = width * F64(i) / 240.0
    ground = viewport.ground_at(parcel.scan.ground.surface, frame.distance_at(x))
    "L{x.to_fixed(1)} {frame.y(frame.pane.level(ground, 0.0)).to_fixed(1)}"
  })

  "M-5 {height + 9999.0}{corners.join("")}L{width + 5.0} {height + 9999.0}Z"
}

fn scale_note(frame: Frame) -> Text {
  levels = if camera.is_flat { "Meters above the ground" } else { "Meters above the sea" }
  stretch = frame.y_scale / frame.x_scale
  if stretch < 1.05 {
    "{levels}, true to scale"
  } else {
    "{levels}, stretched {stretch.to_fixed(1)}×"
  }
}

// The strip's width always fills the picture, so a round crown is seldom drawn round.
fn plan_scale_note(frame: Frame) -> Text {
  stretch = frame.y_scale / frame.x_scale
  if stretch >= 1.05 {
    "stretched {stretch.to_fixed(1)}× across"
  } else if 1.0 / stretch >= 1.05 {
    "flattened {(1.0 / stretch).to_fixed(1)}× across"
  } else {
    "true to scale"
  }
}

view DistanceAxis() {
  live shown = camera.shown
  live margin = 28.0 / camera.frame.x_scale

  <div class="axis" aria-hidden="true">
    for meter in viewport.ticks(@shown.start + @margin, @shown.end() - @margin, 2.6 * @margin) {
      <span style.left="{@shown.percent(F64(meter))}%">"{meter.with_commas()} m"</span>
    }
  </div>
}
