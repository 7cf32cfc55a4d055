// Moves the pond on in each frame, and passes on what happened to the sound, the caption and the
// shelf.
import ../rules/petal { TimeStep, longest_step }
import ../shelf/notices
import ../shelf/store
import ./gestures
import ./scene
import ./sound
import ./watching

var is_calm = Window.matches_media("(prefers-reduced-motion: reduce)")

// The time for what's only decoration, which stands still for someone who has asked for less
// motion.
pub live idle_seconds = if @is_calm { 0.0 } else { scene.pond.seconds }

task keep_time {
  var last_frame = await Window.next_frame()
  loop {
    now = await Window.next_frame()

    // A hidden tab gets no frames, so nobody comes back to find that they've missed the opening.
    var left = (now.floor() - last_frame.floor()).to_int_clamped(0, 250)
    last_frame = now
    while left > 0 {
      advance(min(left, longest_step))
      left -= longest_step
    }
  }
}

fn advance(step: TimeStep) {
  gestures.hold(step)
  free_before = scene.pond.flowers.map(it => it.bloom.free_count)
  scene.advance(step)
  for at, flower in scene.pond.flowers {
    if flower.bloom.free_count == free_before[at] { continue }
    sound.chime_for(flower.bloom, free_before[at])
    watching.offer_caption(flower)
    if flower.bloom.is_open() {
      store.note_opening(flower) catch _ { notices.say_out_of_date() }
    }
  }

  sound.plop_for_new_ripples(scene.pond)
}
