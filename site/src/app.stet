import browser

import ./chart
import ./coast { coasts }
import ./game { Game }
import ./ground
import ./palette
import ./pilot { Pilot }
import ./scene { Scene }

fn show_delta(canvas: HTMLCanvasElement) {
  pen = canvas.get_context("2d") else return
  var game = Game(coasts[0]), pilot = Pilot()
  while not game.is_over() {
    pilot.act(edit game)
    _ = game.tick()
  }

  var scene = Scene(palette.natural, 2, 2.0)
  _ = scene.update_land(game.delta, ground.tile_count)
  for pass in 1..=24 { scene.stir_water(game.delta, 1.0 / F64(pass)) }
  scene.update_water(game.delta)
  pen.scale(2, 2)
  scene.draw(pen, game.delta)
}

view Page() {
  <canvas
    width={chart.width * 2.0}
    height={chart.height * 2.0}
    role="img"
    aria-label="A delta"
    on.mount={show_delta(element)}
  ></canvas>
}
