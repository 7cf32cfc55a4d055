import ./drawing/flower { Dyes, Flower }
import ./rules/design { Design }
import ./rules/hands { Hands }
import ./rules/pose { Camera }

view Page() {
  <main>
    <Dyes/>
    <svg viewBox="-300 -300 600 600" width="600" role="img" aria-label="A paper lotus">
      <Flower
        design={Design()}
        poses={Hands().poses(Design())}
        camera={Camera { spin: 0.0, tilt: 0.3 }}
      />
    </svg>
  </main>
}
