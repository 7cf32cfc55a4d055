// Draws a paper flower, whether it's on the table or on the water.
import vectors { vec3 }
import ../rules/design { Design }
import ../rules/layout { Level, Place, Sides, most_sheets }
import ../rules/plane { Point, point }
import ../rules/pose { Camera, Part, Pose }
import ../rules/shapes { Shape }
import ../rules/supplies { Dye }
import ./paths
import ./secrets { SecretDrawing }

// The page draws this once, and every flower refers to it.
pub view Dyes() {
  <svg class="dyes" aria-hidden="true">
    for dye in Dye.all {
      for sheet in 0..most_sheets {
        <radialGradient
          id="dye-{Int(dye)}-{sheet}"
          gradientUnits="userSpaceOnUse"
          cx="0"
          cy="0"
          r={layout.base_radius(sheet) * 2.6}
        >
          <stop offset="0.3" stop-color={dye.pale}/>
          <stop offset="1" stop-color={dye.deep}/>
        </radialGradient>
      }
    }
  </svg>
}

pub view Flower(design: Design, poses: List<Pose>, camera: Camera) {
  live sides = design.folding.sides
  live sheets = design.folding.sheets
  live level = paths.matrix(at => camera.picture(vec3(at.x, at.y, 0.0)))

  <g class="shadow">
    <path d={paths.polygon(layout.base_outline(@sides, 0))} transform={@level}/>
    for pose in poses if pose.place.sheet == 0 key pose.place.side {
      <Shadow sides={@sides} pose={pose} camera={camera}/>
    }
  </g>
  for part in camera.back_to_front(@sides, @sheets, poses) key key_of(part) {
    match part {
      :base(sheet) => <g transform={@level}>
        <Base sides={@sides} sheet={sheet} dye={design.sheets[sheet].dye}/>
      </g>
      // The secret doesn't turn with the flower, so that it can always be read.
      :secret => <g transform={upright(camera, @sheets - 1)}>
        <SecretDrawing secret={design.secret} message={design.message}/>
      </g>
      :petal(pose) => <Petal
        sides={@sides}
        pose={pose}
        camera={camera}
        dye={design.sheets[pose.place.sheet].dye}
      />
    }
  }
}

fn key_of(part: Part) -> (Int, Int) {
  match part {
    :secret => (-1, -1)
    :base(sheet) => (sheet, -1)
    :petal(pose) => (pose.place.sheet, pose.place.side)
  }
}

fn upright(camera: Camera, sheet: Level) -> Text {
  scale = layout.base_radius(sheet) / 100.0
  "scale({scale} {scale * camera.tilt.cos()})"
}

view Base(sides: Sides, sheet: Level, dye: Dye) {
  <path
    class="paper"
    d={paths.polygon(layout.base_outline(sides, sheet))}
    fill={dye.pale}
    stroke={dye.ink}
  />
}

view Shadow(sides: Sides, pose: Pose, camera: Camera) {
  live crease = layout.crease(sides, pose.place)
  live shape = pose.shape
  live outline = paths.polygon(@crease.open_outline(@shape))

  <path d={@outline} transform={paths.matrix(at => camera.shadow(pose.in_space(@crease, at)))}/>
}

view Petal(sides: Sides, pose: Pose, camera: Camera, dye: Dye) {
  live crease = layout.crease(sides, pose.place)
  live shape = pose.shape
  live edge = @shape.outline().map(it => @crease.locate(it))
  live outline = paths.polygon(@edge)
  live sheet = pose.place.sheet

  <g
    class="petal"
    data-place="{@sheet}-{pose.place.side}"
    data-shape={@shape.name}
    transform={paths.matrix(at => camera.picture(pose.in_space(@crease, at)))}
  >
    <path class="rim" d={@outline}/>
    <path class="paper" d={@outline} fill="url(#dye-{Int(dye)}-{@sheet})" stroke={dye.ink}/>
    <path class="half" d={half_of(@crease, @edge)} fill={dye.ink}/>
    <path class="veins" d={veins(@crease, @shape)} stroke={dye.ink}/>
    <path
      class="shade"
      d={@outline}
      fill-opacity={(camera.shade(pose, @crease) * 0.3).to_fixed(2)}
    />
  </g>
}

// One half is tinted, as if the petal had been pinched along its middle.
fn half_of(crease: layout.Crease, edge: [Point]) -> Text {
  paths.polygon(edge[..=edge.size / 2] + [crease.locate(point(0.0, 0.0))])
}

fn veins(crease: layout.Crease, shape: Shape) -> Text {
  half = shape.half_outline()
  [-0.6, -0.25, 0.25, 0.6]
    .map(across => paths.line(half.map(it => crease.locate(point(it.x * across, it.y * 0.94)))))
    .join(" ")
}
