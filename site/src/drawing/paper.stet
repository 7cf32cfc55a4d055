// Draws one petal, and the stain that water leaves on paper.
import ../rules/camera { Camera }
import ../rules/crumple { crumpled }
import ../rules/layout { Crease, Level, Place, Sides }
import ../rules/plane { Point, point }
import ../rules/pose { Pose }
import ../rules/shapes { Shape }
import ../rules/supplies { Dye }
import ../rules/wetness { Wetness }
import ./paths

// While a flower is partly wet, its stains are clipped to the `Blots` that have this id. `stain` is
// how dark they are, from 0 to 1.
pub type Damp = dry | partly(id: Int, stain: F64) | wet_through(stain: F64)

pub view Blots(id: Int, sheet: Level, wetness: Wetness) {
  <clipPath id="blots-{id}-{sheet}">
    for at, blot in wetness.blots if blot.spread_on(sheet) > 0 key at {
      <circle
        cx={blot.center.x}
        cy={blot.center.y}
        r={F64(blot.spread_on(sheet)).sqrt().to_fixed(1)}
      />
    }
  </clipPath>
}

pub view Stain(outline: Str, damp: Damp, sheet: Level, ...path) {
  if damp is :partly(_, stain) | :wet_through(stain) {
    <path
      class="stain"
      d={outline}
      fill-opacity={stain.to_fixed(2)}
      clip-path={if damp is :partly(id, _) { "url(#blots-{id}-{sheet})" }}
      ...
    />
  }
}

pub view Petal(sides: Sides, pose: Pose, camera: Camera, dye: Dye, damp: Damp) {
  live place = pose.place
  live crease = layout.crease(sides, @place)

  <g
    class="petal"
    data-place="{@place.sheet}-{@place.side}"
    data-shape={pose.shape.name}
    transform={paths.matrix(at => camera.picture(pose.in_space(@crease, at)))}
  >
    <Cutout
      crease={@crease}
      place={@place}
      shape={pose.shape}
      dye={dye}
      damp={damp}
      crumple={pose.crumple}
      shade={(camera.shade(pose, @crease) * 0.3).round_to(2)}
      swelling={pose.swelling.round_to(1)}
    />
  </g>
}

// A petal moves in every frame, but its paper seldom changes. So this takes rounded numbers, and
// keeps its paths in live values.
view Cutout(
  crease: Crease,
  place: Place,
  shape: Shape,
  dye: Dye,
  damp: Damp,
  crumple: Int,
  shade: F64,
  swelling: F64,
) {
  live edge = shape.outline().map(it => crease.locate(crumpled(it, crumple, place.side)))
  live outline = paths.polygon(@edge)
  live half = half_of(crease, @edge)
  live vein_lines = veins(crease, shape, crumple, place.side)
  live hinge = paths.line([crease.ends().0, crease.ends().1])

  <path class="rim" d={@outline}/>
  <path class="paper" d={@outline} fill="url(#dye-{Int(dye)}-{place.sheet})" stroke={dye.ink}/>
  <path class="half" d={@half} fill={dye.ink}/>
  <path class="veins" d={@vein_lines} stroke={dye.ink}/>
  <Stain outline={@outline} damp={damp} sheet={place.sheet} fill={dye.ink}/>
  if shade > 0.0 { <path class="shade" d={@outline} fill-opacity={shade}/> }
  if swelling > 0.0 {
    <path class="crease" d={@hinge} stroke={dye.ink} stroke-width={swelling * 7.0}/>
  }
}

// One half is tinted, as if the petal had been pinched along its middle.
fn half_of(crease: Crease, edge: [Point]) -> Text {
  paths.polygon(edge[..=edge.size / 2] + [crease.locate(point(0.0, 0.0))])
}

fn veins(crease: Crease, shape: Shape, crumple: Int, side: Int) -> Text {
  half = shape.half_outline()
  lines = [-0.6, -0.25, 0.25, 0.6].map(across => {
    vein = half.map(it => point(it.x * across, it.y * 0.94))
    paths.line(vein.map(it => crease.locate(crumpled(it, crumple, side))))
  })

  lines.join(" ")
}
