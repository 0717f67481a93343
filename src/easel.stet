// Draws the preview on another core, while this one saves the passes.

import cores
import tasks
import ./output { Output }
import ./saving
import ./signals { Watch }

// Returns what `draw` does.
pub fn draw_while_saving<E: Copy>(
  out: Output,
  passes: [u8],
  draw: concurrent fn() -> List<u8>? fails E,
) -> List<u8>? {
  if cores.count() == 1 {
    saving.save(out, passes)
    return draw()
  }

  with Easel = Canvas {} {
    if out.is_saved_by_rename() {
      signals.hold_back(watch => beside(draw, () => {
        saving.save_by_rename(out, passes, watch) catch e {
          wait_for_picture(watch)
          fail e
        }

        wait_for_picture(watch)
      }))
    } else {
      beside(draw, () => saving.write_directly(out, passes))
    }

    Easel.collect()
  }
}

// Carries the picture from the core that drew it.
locked port Easel = Canvas { put, is_done, collect }

type Canvas { png: List<u8>? = none, has_ended: Bool = false }

const drawn = tasks.Notify.new()

fn Canvas.put(edit self, take png: List<u8>?) {
  (@png, @has_ended) = (png, true)
  drawn.wake_all()
}

fn Canvas.is_done(self) -> Bool { @has_ended }

fn Canvas.collect(edit self) -> List<u8>? { @png.take() }

// A map might draw on this core, which has to be free to notice a signal.
fn beside<E: Copy>(draw: concurrent fn() -> List<u8>? fails E, save: concurrent fn() fails E) {
  cores.each(2, core => if core == 0 { save() } else { Easel.put(draw()) })
}

// Drawing can't be stopped, so once the hidden file is gone, a signal ends the program from here.
fn wait_for_picture(watch: Watch) {
  watch.cancel(() => { _ = drawn.wait_until(() => Easel.is_done()) })
  watch.obey()
}
