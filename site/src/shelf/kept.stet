// How a kept flower looks, both in its place and when it's shown large.
import ../drawing/flower { Flower }
import ../rules/pose { Camera }
import ../rules/shelf { Kept }

const camera = Camera { spin: 0.2, tilt: 0.3 }

pub view Picture(kept: Kept) {
  <svg
    class="picture"
    viewBox={if kept.has_opened { "-290 -290 580 580" } else { "-160 -165 320 320" }}
    aria-hidden="true"
  >
    <Flower design={kept.design} poses={kept.poses()} camera={camera}/>
  </svg>
}

pub view State(kept: Kept) {
  <span class="state">{kept.came_as.name}</span>
}
