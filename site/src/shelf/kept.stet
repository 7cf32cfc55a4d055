// How a kept flower looks, both in its place and when it's shown large.
import ../drawing/flower { Flower }
import ../drawing/paper { Damp }
import ../rules/camera { Camera }
import ../rules/shelf { Kept }
import ../water/scene
import ./store

const from_above = Camera { spin: 0.2, tilt: 0.3 }

// A flower that's afloat leaves a gap.
pub view Picture(kept: Kept) {
  live stain = kept.stain(store.now)
  live damp: Damp = if @stain > 0.0 { :wet_through(@stain) } else { :dry }

  if scene.kept_afloat.has(kept.id) {
    <span class="picture"></span>
  } else {
    <svg
      class="picture"
      viewBox={if kept.has_opened { "-290 -290 580 580" } else { "-160 -165 320 320" }}
      aria-hidden="true"
    >
      <Flower design={kept.design} poses={kept.poses()} camera={from_above} damp={@damp}/>
    </svg>
  }
}

pub view State(kept: Kept) {
  live left = kept.seconds_left(store.now)

  if scene.kept_afloat.has(kept.id) {
    <span class="state">"On the pond"</span>
  } else if @left > 0 {
    <span class="state drying">"{kept.condition(store.now).name}, {@left} s left"</span>
  } else {
    <span class="state">"dry"</span>
  }
}
