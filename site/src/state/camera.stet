// Where the surveyor is looking.
import extra/gestures { Motion }
import ../picture/viewport { Stage, Viewport }
import ./parcel

const glide_ms = 350.0

pub var shown = Viewport.around(1390.0, 190.0)
pub var is_flat = false
var flatness = 0.0
var size = (900.0, 400.0)

pub live stage = Stage { width: @size.0, height: @size.1, flatness: @flatness }
pub live frame = @shown.side_frame(@stage, parcel.scan.ground.surface)

pub fn resize(width: F64, height: F64) { @size = (width, height) }

pub fn follow(motion: Motion) {
  jump_to(@shown.follow(motion, @stage, parcel.scan.ground.surface))
}

pub fn jump_to(goal: Viewport) {
  glide_to.stop()
  @shown = goal
}

// A scale of 0 goes all the way out.
pub fn zoom(scale: F64) {
  motion = Motion { x: @stage.width / 2.0, y: @stage.height * 0.7, scale: max(scale, 0.001) }
  glide_to(@shown.follow(motion, @stage, parcel.scan.ground.surface))
}

pub action glide_to(goal: Viewport) {
  restart if running

  from = @shown
  await animate(share => @shown = from.toward(goal, share))
  @shown = goal
}

pub action set_flat(is_on: Bool) {
  restart if running

  @is_flat = is_on
  (from, goal) = (@flatness, if is_on { 1.0 } else { 0.0 })
  await animate(share => @flatness = from + (goal - from) * share)
  @flatness = goal
}

// Calls `step` at each frame, with a share that eases from 0 toward 1.
fn animate(step: fn(F64)) {
  if Window.matches_media("(prefers-reduced-motion: reduce)") { return }
  began = await Window.next_frame()
  loop {
    time = ((await Window.next_frame()) - began) / glide_ms
    if time >= 1.0 { return }
    step(time * time * (3.0 - 2.0 * time))
  }
}
