// Each picture is a stack of canvases, so that only what has changed is painted again.
import browser
import ./art/facade
import ./art/drawing { Pen, begin }
import ./art/glass
import ./art/guides
import ./art/nave
import ./art/perspective
import ./art/sunlight
import ./art/worker
import ./race
import ./session

type Layer = stone | glass | rival | worker | nave | floor | light | shadow

// When the browser resets its graphics, it gives each canvas back blank.
var blanked = Set<Layer>()

pub view Outside() {
  <div class="picture outside" role="img" aria-label="The window from outside">
    <Sheet layer={:stone}/>
    <Sheet layer={:glass}/>
    <Sheet layer={:rival}/>
    <Sheet layer={:worker}/>
  </div>
}

pub view Inside() {
  <div
    class="picture inside"
    role="img"
    aria-label="The window from inside, and its light on the floor"
  >
    <Sheet layer={:nave}/>
    <Sheet layer={:floor}/>
    <Sheet layer={:light}/>
    <Sheet layer={:shadow}/>
  </div>
}

view Sheet(layer: Layer) {
  <canvas class="layer-{layer.name}" on.mount={await keep_painted(element, layer)}></canvas>
}

fn keep_painted(canvas: HTMLCanvasElement, layer: Layer) {
  pen = canvas.get_context("2d") else return
  canvas.on_contextrestored(_ => _ = @blanked.add(layer))
  var painted: (Int, Int, Int, Int)? = none
  loop {
    _ = await Window.next_frame()
    if @blanked.swap_remove(layer) { painted = none }
    sharpness = min(window.device_pixel_ratio, 2.0)
    width = (F64(canvas.client_width) * sharpness).round().to_int_clamped(0, 8192)
    height = (F64(canvas.client_height) * sharpness).round().to_int_clamped(0, 8192)
    wanted = (width, height, session.jobs_shown, version_of(layer))
    if painted == wanted or width == 0 or height == 0 { continue }
    if canvas.width != width { canvas.width = width }
    if canvas.height != height { canvas.height = height }
    paint(pen, layer)
    painted = wanted
  }
}

// A number that changes whenever the layer of one job has to be painted again.
fn version_of(layer: Layer) -> Int {
  match layer {
    :stone | :nave => 0
    :glass | :floor | :light => session.job.workshop.fitted_count()
    :rival => if race.is_shown { race.version } else { -1 }
    :worker | :shadow => session.ticks_shown
  }
}

fn paint(pen: Pen, layer: Layer) {
  job = session.job
  is_outside = layer is :stone | :glass | :rival | :worker
  frame = begin(pen, if is_outside { facade.subject(job.wall) } else { perspective.subject })
  match layer {
    :stone => facade.paint(pen, frame, job.wall)
    :glass => glass.paint(pen, job, session.panes)
    :rival => if race.is_shown and race.racer is some(racer) and not racer.rival.is_gone() {
      worker.paint_rival(pen, racer.rival.job, racer.motion)
      glass.uncover_numbers(pen, job)
    }
    :worker => {
      guides.paint_goal(pen, job)
      session.effects.paint_flash(pen, job)
      worker.paint(pen, job, session.motion, session.panes)
      if session.forecast is some(forecast) { guides.paint_forecast(pen, forecast) }
      session.effects.paint_specks(pen)
    }
    :nave => nave.paint(pen, frame)
    :floor => sunlight.paint_floor(pen, job, session.panes)
    :light => sunlight.paint_beams_and_window(pen, job, session.panes)
    :shadow => {
      if session.effects.flash is some(flash) { sunlight.paint_flash(pen, job, flash) }
      sunlight.paint_shadow(pen, job, session.motion)
    }
  }
}
