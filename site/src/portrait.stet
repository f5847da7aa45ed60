// The last screen: a satellite's portrait of the finished delta, and how the player did.
import browser
import icons { Icon }
import extra/zoomable { Zoomable }
import widgets/toasts

import ./caption
import ./chart
import ./clicks { first_click }
import ./coast { Coast, coasts }
import ./dashboard { Goals, Logbook, Water }
import ./graphics
import ./lookback
import ./palette { Bands }
import ./scene { Scene }
import ./session
import ./timeline { PlayFromYear, Timeline }

const detail = 2
const tiles_per_frame = 24
const water_passes = 24

var bands = Bands.natural
var is_developed = false

// This is always year 100, wherever the timeline is.
live finished = session.played.now.game

// This takes a second or so, which it spreads over frames to keep the page responsive.
fn develop(canvas: HTMLCanvasElement) {
  @is_developed = false
  graphics.count_losses_of(canvas)
  pen = canvas.get_context("2d") else return
  var scene = Scene(@bands.colors(), detail, 1.25)
  while not scene.update_land(@finished.delta, tiles_per_frame) { _ = await Window.next_frame() }
  for pass in 1..=water_passes {
    scene.stir_water(@finished.delta, 1.0 / F64(pass))
    if pass % 8 == 0 { _ = await Window.next_frame() }
  }

  scene.update_water(@finished.delta)
  pen.scale(detail, detail)
  scene.draw(pen, @finished.delta)
  caption.draw(pen, @finished, @bands.title)
  @is_developed = true
}

action save() {
  skip if running

  name = "{@finished.coast().name.lower_ascii().replace(" ", "-")}-delta.png"
  canvas = document.element("canvas#portrait")
  if await graphics.whole_png(canvas) is some(picture) {
    Files.download(File([picture], name, type: "image/png"))
  } else {
    toasts.show("This browser couldn't make the picture.", kind: :error)
  }
}

pub view Portrait() {
  live is_present = lookback.earlier_year is none

  <div
    class="portrait"
    class.developed={@is_developed and @is_present}
    class.away={not @is_present}
  >
    <Zoomable label="Portrait of the delta" most={4.0}>
      <canvas
        key={(@bands, graphics.losses)}
        id="portrait"
        width={chart.width * F64(detail)}
        height={chart.height * F64(detail)}
        role="img"
        aria-label={caption.summary(@finished)}
        on.mount={await develop(element)}
      ></canvas>
    </Zoomable>
  </div>
  if @is_present and not @is_developed {
    <p class="passing" role="status">"A satellite is passing over…"</p>
  }
}

table verdict(stars: Int) -> Str {
  3    => "A great delta"
  2    => "A fine delta"
  1    => "A modest delta"
  else => "The sea has won"
}

pub view Results() {
  live coast = @finished.coast()
  live next = coasts.find(@coast).map(index => coasts[(index + 1) % coasts.size]) else coasts[0]

  // The heading takes the focus, so that a last press of Space can't start another game.
  <hgroup>
    <h2 tabindex="-1" autofocus on.keydown.space.prevent={}>{verdict(@finished.stars())}</h2>
    <p>
      "{@finished.stars()} of 3 stars, with {@finished.most_mouths.with_noun("mouth", "mouths")} at its height."
      if session.is_best { " It's your best on {@coast.name}." }
    </p>
  </hgroup>
  <div class="past">
    <Timeline/>
    <button on.click={lookback.watch(session.played.present_stop())}>
      <Icon name={icons.play}/>"Watch it grow"
    </button>
    <PlayFromYear/>
  </div>
  if lookback.earlier_year is not none { <Water/> }
  <Goals/>
  if lookback.earlier_year is not none { <Logbook/> }
  <div class="picture">
    <div class="segmented" role="group" aria-label="Colors">
      for choice in Bands.all {
        <button aria-pressed={choice == @bands} on.click={@bands = choice}>{choice.title}</button>
      }
    </div>
    <button disabled={not @is_developed} on.click={save()}>
      <Icon name={icons.download}/>"Save the portrait"
    </button>
  </div>
  <div class="onward">
    <button class="primary" on.click={session.play(@next, first_click(event) else return)}>
      "Next: {@next.name}"
    </button>
    <button on.click={session.play(@coast, first_click(event) else return)}>"Play again"</button>
    <button on.click={session.show_menu(@coast)}>"Choose a coast"</button>
  </div>
}
