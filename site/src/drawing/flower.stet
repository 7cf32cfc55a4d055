// Draws a paper flower, whether it's on the table or on the water.
import vectors { vec3 }
import ../rules/camera { Camera }
import ../rules/design { Design }
import ../rules/layout { Level, Sides, most_sheets }
import ../rules/painting { Part }
import ../rules/pose { Pose }
import ../rules/secrecy
import ../rules/supplies { Dye }
import ./paths
import ./paper { Damp, Petal, Stain }
import ./secrets { SecretDrawing }

// The page draws this once, and every flower refers to it.
pub view Dyes() {
  <svg class="dyes" aria-hidden="true">
    for dye in Dye.all {
      for sheet in 0..most_sheets {
        <radialGradient
          id="dye-{Int(dye)}-{sheet}"
          gradientUnits="userSpaceOnUse"
          cx="0"
          cy="0"
          r={layout.base_radius(sheet) * 2.6}
        >
          <stop offset="0.3" stop-color={dye.pale}/>
          <stop offset="1" stop-color={dye.deep}/>
        </radialGradient>
      }
    }
  </svg>
}

pub view Flower(design: Design, poses: List<Pose>, camera: Camera, damp: Damp = :dry) {
  live sides = design.folding.sides
  live sheets = design.folding.sheets
  live level = paths.matrix(at => camera.picture(vec3(at.x, at.y, 0.0)))

  <g class="shadow">
    <path d={paths.polygon(layout.base_outline(@sides, 0))} transform={@level}/>
    for pose in poses if pose.place.sheet == 0 key pose.place.side {
      <Shadow sides={@sides} pose={pose} camera={camera}/>
    }
  </g>
  for part in painting.back_to_front(camera, @sides, @sheets, poses) key key_of(part) {
    match part {
      :base(sheet) => <g transform={@level}>
        <Base sides={@sides} sheet={sheet} dye={design.sheets[sheet].dye} damp={damp}/>
      </g>
      // The secret doesn't turn with the flower, so that it can always be read.
      :secret => <g
        transform={upright(camera, @sheets - 1)}
        opacity={secrecy.opacity(@sheets, poses).to_fixed(2)}
      >
        <SecretDrawing secret={design.secret} message={design.message}/>
      </g>
      :petal(pose) => <Petal
        sides={@sides}
        pose={pose}
        camera={camera}
        dye={design.sheets[pose.place.sheet].dye}
        damp={damp}
      />
    }
  }
}

fn key_of(part: Part) -> (Int, Int) {
  match part {
    :secret => (-1, -1)
    :base(sheet) => (sheet, -1)
    :petal(pose) => (pose.place.sheet, pose.place.side)
  }
}

fn upright(camera: Camera, sheet: Level) -> Text {
  scale = layout.base_radius(sheet) / 100.0
  "scale({scale} {scale * camera.tilt.cos()})"
}

view Base(sides: Sides, sheet: Level, dye: Dye, damp: Damp) {
  live outline = paths.polygon(layout.base_outline(sides, sheet))

  <path class="base" d={@outline} fill={dye.pale} stroke={dye.ink}/>
  <Stain outline={@outline} damp={damp} sheet={sheet} fill={dye.ink}/>
}

view Shadow(sides: Sides, pose: Pose, camera: Camera) {
  live crease = layout.crease(sides, pose.place)
  live shape = pose.shape
  live outline = paths.polygon(@crease.open_outline(@shape))

  <path d={@outline} transform={paths.matrix(at => camera.shadow(pose.in_space(@crease, at)))}/>
}
