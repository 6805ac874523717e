// Which part of the log the chart shows.
import extra/gestures { Motion }
import ../chart/span { Span }
import ./log

const glide_millis = 450.0

// This is none until the reader first zooms.
var chosen: Span? = none

pub live whole = Span.around(log.report.start(), log.report.end(), 0.004)
pub live shown = @chosen else @whole
pub live is_zoomed = @shown.length < @whole.length

pub fn reset() {
  glide_to.stop()
  @chosen = none
}

// `width` is that of the element in which the motion was measured.
pub fn follow(motion: Motion, width: F64) {
  glide_to.stop()
  @chosen = @shown.moved((motion.x - motion.dx) / width, motion.x / width, motion.scale, @whole)
}

// A scale of 0 zooms all the way out.
pub fn zoom(scale: F64) { follow(Motion { x: 0.5, y: 0.0, scale }, 1.0) }

// Gliding there shows where in the week a minute lies.
pub action glide_to(wanted: Span) {
  restart if running

  (origin, target) = (@shown, wanted.within(@whole))
  if not Window.matches_media("(prefers-reduced-motion: reduce)") {
    began = await Window.next_frame()
    loop {
      progress = (await Window.next_frame() - began) / glide_millis
      if progress >= 1.0 { break }
      @chosen = origin.toward(target, progress * progress * (3.0 - 2.0 * progress))
    }
  }

  @chosen = target
}
