// What every canvas on the page needs.
import browser

// A browser that resets its graphics gives each canvas back blank. Call this from the canvas's
// on.mount, and `draw` runs each time that happens.
pub fn redraw_when_restored(
  canvas: HTMLCanvasElement,
  draw: later nonblocking fn(CanvasRenderingContext2D),
) {
  canvas.on_contextrestored(_ => if canvas.get_context("2d") is some(pen) { draw(pen) })
}
