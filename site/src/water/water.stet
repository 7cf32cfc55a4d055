// The picture of the pond, which is fitted to the window.
import page
import ../drawing/paths
import ../rules/frame { Frame, in_picture, tilt }
import ../rules/plane
import ../rules/pond { Ripple }
import ./afloat { Afloat, Bleed, Caption }
import ./gestures
import ./scene
import ./scenery { Bed, Fish, LilyPads }
import ./tools { Tools }
import ./watching

// The drops of a splash are in the air for this long.
const flight_seconds = 0.6

task fit_the_window {
  loop {
    await next_draw()
    if (page.rect("#water"), page.rect(".tools")) is (some(rect), some(tools))
        and rect.width > 0.0
        and rect.height > 0.0 {
      tools_height = tools.y + tools.height - rect.y
      scene.resize(Frame { width: rect.width, height: rect.height, tools_height })
    }

    await Window.wait_for(["resize"])
  }
}

pub view Water() {
  live corner = scene.box.corner()
  live view_box = "{-@corner.x} {-@corner.y} {2.0 * @corner.x} {2.0 * @corner.y}"

  <div id="water">
    <Bed/>
    <svg
      class="surface tool-{gestures.tool.name}"
      viewBox={@view_box}
      role="group"
      aria-label="The water"
      on.pointerdown={gestures.press(event)}
      on.pointermove={gestures.move(event)}
      on.pointerup={gestures.release(event)}
      on.pointercancel={gestures.release(event)}
    >
      for fish in 0..3 { <Fish fish={fish}/> }
      for flower in scene.pond.flowers if flower.bloom.sogginess > 0 { <Bleed flower={flower}/> }
      for ripple in scene.pond.ripples { <Rings ripple={ripple}/> }
      <LilyPads/>
      for flower in scene.pond.flowers { <Afloat flower={flower}/> }
      for ripple in scene.pond.ripples if ripple.cause == :splash and ripple.age < flight_seconds {
        <Drops ripple={ripple}/>
      }
    </svg>
    if watching.captioned is some(flower) { <Caption key={flower.id} flower={flower}/> }
    <Tools/>
  </div>
}

view Rings(ripple: Ripple) {
  <g
    class="ripple"
    transform="{paths.translate(in_picture(ripple.center))} scale(1 {tilt.cos()})"
    stroke-opacity={(ripple.vigor() * 0.6).to_fixed(3)}
  >
    for ring in 0..3 {
      <circle r={ripple.radius() * (1.0 - 0.17 * F64(ring))} stroke-width={7 - 2 * ring}/>
    }
  </g>
}

view Drops(ripple: Ripple) {
  live flown = ripple.age / flight_seconds

  for drop in 0..16 {
    // These irregular numbers scatter the drops, and differently for each splash.
    scatter = F64(drop + ripple.id * 16)
    (range, lob) = ((scatter * 0.618).floor_mod(1.0), (scatter * 0.414).floor_mod(1.0))
    spot = ripple.center + plane.heading(scatter * 2.4) * ((60.0 + 260.0 * range) * @flown)
    at = in_picture(spot, height: (500.0 + 900.0 * lob) * @flown * (1.0 - @flown))
    <circle class="drop" cx={at.x} cy={at.y} r={(14.0 - 7.0 * range) * (1.0 - 0.4 * @flown)}/>
  }
}
