// Where the surveyor is looking.
import extra/gestures { Motion }
import ../picture/viewport { Pane, Viewport }
import ../rules/strip { Meter }
import ../rules/trees { Tree }
import ./parcel
import ./selection

const glide_ms = 350.0
const first_view = Viewport.around(1390.0, 190.0)

// How many meters are shown round a boundary or a stop that she visits.
const place_view_width = 160.0

pub var shown = first_view

// Where the view will come to rest, which differs from what's shown only during a glide.
pub var goal = first_view

pub var is_flat = false
var flatness = 0.0
var size = (900.0, 400.0)

pub live pane = Pane { width: @size.0, height: @size.1, flatness: @flatness }
pub live frame = @shown.side_frame(@pane, parcel.scan.ground.surface)

pub fn resize(width: F64, height: F64) { @size = (width, height) }

pub fn follow(motion: Motion) {
  jump_to(@shown.follow(motion, @pane, parcel.scan.ground.surface))
}

pub fn jump_to(target: Viewport) {
  glide_to.stop()
  (@shown, @goal) = (target, target)
}

// Zooms about the picked tree's top if that's in view, or else at the level of the tops in the
// middle, so as not to close in on empty sky. A scale of 0 goes all the way out.
pub fn zoom(scale: F64) {
  (x, y) = point_of_interest()
  motion = Motion { x, y, scale: max(scale, 0.001) }
  glide_to(@shown.follow(motion, @pane, parcel.scan.ground.surface))
}

fn point_of_interest() -> (F64, F64) {
  if selection.tree is some(tree) and @shown.holds(tree.top) { return @frame.top_of(tree) }
  middle = @pane.width / 2.0
  nearest = parcel.survey.trees.min_by(tree => (@frame.top_of(tree).0 - middle).abs())
  level = nearest.map(tree => @frame.top_of(tree).1) else @pane.height
  (middle, level.clamp(0.0, @pane.height))
}

pub fn show_place(at: Meter) { glide_to(Viewport.around(F64(at), place_view_width)) }

// Closes in on the whole of a small tree, or on the upper part of a tall one.
pub fn show_crown(tree: Tree) {
  height = F64(tree.height) / 100.0
  top = @pane.level(F64(tree.top.elevation - tree.height) / 100.0, height)
  width = (height.clamp(7.0, 15.0) * 1.15 + 2.0) * @pane.width / @pane.height
  centered = Viewport.around(F64(tree.top.distance) / 100.0, width)
  glide_to(centered.holding(top, @pane.height * 0.19, @pane, parcel.scan.ground.surface))
}

pub action glide_to(target: Viewport) {
  restart if running

  from = @shown
  @goal = target
  await animate(share => @shown = from.toward(target, share))
  @shown = target
}

pub action set_flat(is_on: Bool) {
  restart if running

  @is_flat = is_on
  (from, to) = (@flatness, if is_on { 1.0 } else { 0.0 })
  await animate(share => @flatness = from + (to - from) * share)
  @flatness = to
}

// Calls `step` at each frame, with a share that eases from 0 toward 1.
fn animate(step: fn(F64)) {
  if Window.matches_media("(prefers-reduced-motion: reduce)") { return }
  began = await Window.next_frame()
  loop {
    time = ((await Window.next_frame()) - began) / glide_ms
    if time >= 1.0 { return }
    step(time * time * (3.0 - 2.0 * time))
  }
}
