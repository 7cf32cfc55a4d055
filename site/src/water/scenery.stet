// The pond's own things: its bed, its fish and its lily pads. They take no part in the rules.
import ../drawing/paths
import ../rules/frame { in_picture, tilt }
import ../rules/plane { Point, point }
import ./clock
import ./scene

// The net of light on the bed is noise that's kept only along its valleys.
pub view Bed() {
  <svg class="bed" viewBox="0 0 1000 800" preserveAspectRatio="xMidYMid slice" aria-hidden="true">
    <filter id="light" x="0" y="0" width="1" height="1">
      <feTurbulence type="turbulence" baseFrequency="0.006 0.011" numOctaves="1" seed="4"/>
      <feColorMatrix values="0 0 0 0 0.75  0 0 0 0 1  0 0 0 0 0.95  -7 0 0 0 1"/>
      <feGaussianBlur stdDeviation="2"/>
    </filter>
    <rect width="100%" height="100%" filter="url(#light)"/>
  </svg>
}

// Each fish swims its own slow loop, which never quite repeats.
fn fish_position(fish: Int, seconds: F64) -> Point {
  angle = seconds * (0.085 + 0.018 * F64(fish)) + F64(fish) * 3.2
  wander = 0.66 + 0.2 * (angle * 1.7 + F64(fish)).sin()
  direction = if fish % 2 == 0 { 1.0 } else { -1.0 }
  plane.heading(angle * direction).times(scene.pond.reach) * wander
}

pub view Fish(fish: Int) {
  live seconds = clock.idle_seconds
  live at = fish_position(fish, @seconds)
  live ahead = fish_position(fish, @seconds + 0.5) - @at
  live wag = (@seconds * 3.4 + F64(fish)).sin()
  live course = @ahead.y.atan2(@ahead.x).to_degrees() - 3.0 * @wag

  <g
    class="fish fish-{fish}"
    transform="{paths.translate(in_picture(@at))} scale(1 {tilt.cos()}) rotate({@course.to_fixed(1)})"
  >
    <path
      class="fin"
      d="M 42 18 q -8 34 -36 36 q 2 -24 14 -36 M 42 -18 q -8 -34 -36 -36 q 2 24 14 36"
    />
    <g transform="rotate({(@wag * 13.0).to_fixed(1)})">
      <path
        class="fin"
        d="M -70 0 Q -100 -10 -132 -32 Q -124 -8 -112 0 Q -124 8 -132 32 Q -100 10 -70 0"
      />
      <path d="M 4 -24 Q -40 -20 -84 0 Q -40 20 4 24 Z"/>
    </g>
    <path d="M -8 -23 C 30 -30 84 -22 86 0 C 84 22 30 30 -8 23 Q -20 0 -8 -23"/>
    <path
      class="patch"
      d="M 70 -8 q -20 -16 -34 0 q 6 22 26 16 q 12 -4 8 -16 M 18 -22 q -26 -2 -24 18 q 22 14 24 -18"
    />
  </g>
}

// A pad's place is a corner of the picture, such as (1, -1) for the top right, and an inset from
// it.
data Pad { corner: Point, inset: Point, size: F64, turn: Int }

const pads = [
  Pad { corner: point(-1.0, -1.0), inset: point(40.0, 40.0), size: 1.6, turn: 50 },
  Pad { corner: point(-1.0, -1.0), inset: point(10.0, 250.0), size: 0.85, turn: 340 },
  Pad { corner: point(1.0, 1.0), inset: point(50.0, 30.0), size: 1.75, turn: 215 },
  Pad { corner: point(1.0, 1.0), inset: point(315.0, 10.0), size: 0.9, turn: 290 },
  Pad { corner: point(1.0, 1.0), inset: point(35.0, 250.0), size: 0.65, turn: 130 },
  Pad { corner: point(-1.0, 1.0), inset: point(60.0, 20.0), size: 1.0, turn: 300 },
]

pub view LilyPads() {
  <radialGradient id="leaf">
    <stop offset="0" stop-color="#7fbb6a"/>
    <stop offset="1" stop-color="#3c8a58"/>
  </radialGradient>
  for i, pad in pads key i {
    at = (scene.box.corner() - pad.inset).times(pad.corner)
    <g transform="{paths.translate(at)} scale({pad.size} {pad.size * tilt.cos()})">
      <circle class="pad-shadow" cx="6" cy="10" r="100"/>
      <g transform="rotate({pad.turn})">
        <path class="pad" d="M 6 0 L 98 20 A 100 100 0 1 1 99 -14 Z" fill="url(#leaf)"/>
        for vein in 1..10 {
          <path class="vein" d="M 6 0 Q 50 5 90 0" transform="rotate({vein * 36})"/>
        }
      </g>
    </g>
  }
}
