// Saves the trail as a GIF.
import icons { Icon }
import widgets/toasts
import ../art/film
import ../art/gif { Gif }
import ../art/raster
import ../state/player
import ../state/studio
import ./words

var percent_done = 0

pub view GifButton() {
  <button
    class="small"
    disabled={studio.trail.frames() == 1 or save_gif.running}
    on.click={save_gif()}
  >
    <Icon name={icons.download}/>
    if save_gif.running { "Drawing… {@percent_done}%" } else { "Save GIF" }
  </button>
}

action save_gif() {
  skip if running

  // These are copied, since the trail may be changed while the GIF is being drawn.
  frames = player.frames[..film.cycle_length(studio.trail)].list()
  (rate, is_loop) = (player.frame_rate, studio.trail.is_loop())
  headroom = film.headroom(frames)

  var movie = Gif(raster.width, raster.height, raster.palette)
  for i, frame in frames {
    @percent_done = 100 * i / frames.size

    // This lets the page draw and take input. Any longer sleep is a timer, which a browser slows to
    // a crawl in a hidden tab.
    await sleep(0s)
    movie.add_frame(raster.painted(frame, headroom), delay(i, rate))
  }

  Files.download(Files.from_bytes("animation.gif", "image/gif", movie.finished()))
  why = if is_loop {
    " The loop's last frame is also its first, so it's there once."
  } else {
    ""
  }

  toasts.show("Saved a GIF of {words.frames(frames.size)}.{why}", kind: :success)
}

// A GIF counts in hundredths of a second, so the delays vary a little to keep the right pace.
fn delay(index: Int, rate: Int) -> u16 { u16((index + 1) * 100 / rate - index * 100 / rate) }
