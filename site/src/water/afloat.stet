// A flower as it looks on the water.
import ../drawing/flower { Flower }
import ../drawing/paths
import ../drawing/paper { Blots, Damp }
import ../rules/camera { Camera }
import ../rules/condition
import ../rules/floater { Floater }
import ../rules/frame { in_picture, tilt }
import ../rules/petal { full }
import ../rules/pose
import ../words
import ./clock
import ./gestures
import ./scene

pub fn damp_of(flower: Floater) -> Damp {
  wetness = flower.bloom.wetness
  if wetness.blots.is_empty() { return :dry }
  stain = condition.of(flower.bloom).stain
  if wetness.is_wet_through() { :wet_through(stain) } else { :partly(flower.id, stain) }
}

fn sogginess_of(flower: Floater) -> F64 { F64(flower.bloom.sogginess) / F64(full) }

// A flower fades in as it's lowered, and the water shows through it when it's soggy or held under.
fn opacity_of(flower: Floater) -> F64 {
  presence = min(2.0 - flower.height / 120.0, 1.0 - 0.5 * flower.submersion())
  presence * (1.0 - 0.25 * sogginess_of(flower))
}

pub view Afloat(flower: Floater) {
  live sway =
    (clock.idle_seconds * 1.3 + F64(flower.id) * 1.7).sin() * (1.0 - 0.7 * sogginess_of(flower))
  live height = flower.height + 5.0 * @sway
  live nearness = (1.0 + @height / 700.0).to_fixed(4)
  live camera = Camera { spin: flower.spin, tilt: tilt + 0.03 * @sway + flower.rise_speed / 1500.0 }
  live ring = flower.radius() + 30.0

  <g
    class="afloat"
    data-id={flower.id}
    role="button"
    tabindex="0"
    aria-label={words.flower_name(flower.design)}
    transform="{paths.translate(in_picture(flower.position, height: @height))} scale({@nearness})"
    opacity={opacity_of(flower).to_fixed(2)}
    on.pointerdown={gestures.press_paper(flower.id)}
    on.keydown={gestures.press_key(flower.id, event)}
  >
    if damp_of(flower) is :partly(id, _) {
      for sheet in 0..flower.design.folding.sheets {
        <Blots id={id} sheet={sheet} wetness={flower.bloom.wetness}/>
      }
    }
    <ellipse class="focus" rx={@ring} ry={@ring * tilt.cos()}/>
    <Flower
      design={flower.design}
      poses={pose.poses_of(flower.bloom, clock.idle_seconds)}
      camera={@camera}
      damp={damp_of(flower)}
    />
  </g>
}

// A soggy flower's dye runs into the water.
pub view Bleed(flower: Floater) {
  live color = flower.design.sheets[0].dye.deep
  live at = in_picture(flower.position)
  live spread = flower.radius() + 190.0 * sogginess_of(flower)

  <radialGradient id="bleed-{flower.id}">
    <stop offset="0.3" stop-color={@color} stop-opacity={0.45 * sogginess_of(flower)}/>
    <stop offset="1" stop-color={@color} stop-opacity="0"/>
  </radialGradient>
  <ellipse
    cx={@at.x}
    cy={@at.y}
    rx={@spread}
    ry={@spread * tilt.cos()}
    fill="url(#bleed-{flower.id})"
  />
}

// A caption keeps this far from the center of its flower, which clears the box round any base.
const caption_gap = 165.0

// The writing in a flower is tiny, so it's repeated just below, or above if there's no room there.
// The nearer the flower is to a side, the more the caption slides the other way, which keeps all of
// it in view.
pub view Caption(flower: Floater) {
  live scale = scene.box.pixels_per_unit()
  live middle = (in_picture(flower.position, height: flower.height) + scene.box.corner()) * @scale
  live gap = caption_gap * @scale
  live top = (@middle.y + @gap).round()

  <p
    class="caption"
    style.--across="{100.0 * @middle.x / scene.box.width}%"
    style.--gap="{@gap}px"
    style.--room="{(scene.box.height - @top).floor()}px"
    style.top="{@top}px"
  >
    {flower.design.message}
  </p>
}
