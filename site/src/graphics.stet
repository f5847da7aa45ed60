// A reset of the browser's graphics wipes its canvases, which then have to be painted afresh.
import browser

// Each canvas on the page has this count in its key, so that any loss replaces it with a new one.
pub var losses = 0

// This goes on for as long as the task that asks.
pub fn count_losses_of(canvas: HTMLCanvasElement) { canvas.on_contextlost(_ => @losses += 1) }

pub fn hidden_canvas(width: F64, height: F64) -> OffscreenCanvas {
  canvas = OffscreenCanvas(width, height)
  canvas.on_contextlost(_ => @losses += 1)
  canvas
}

// A file of a canvas that has been painted all over, or none if any of it may have been lost. The
// page hears of a loss late, so this looks at a copy that's kept off the GPU.
pub fn whole_png(canvas: HTMLCanvasElement) -> Blob? {
  losses_before = @losses
  spare = OffscreenCanvas(canvas.width, canvas.height)
  pen = try spare.get_context("2d", will_read_frequently: true)
  pen.draw_image(canvas, 0, 0) catch _ { return none }
  is_painted = pen.get_image_data(canvas.width / 2, canvas.height / 2, 1, 1).data.list()[3] > 127
  file = await spare.convert_to_blob(type: "image/png") catch _ { return none }
  if is_painted and @losses == losses_before { file } else { none }
}
