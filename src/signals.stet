// Holds back Ctrl-C, SIGTERM and SIGHUP while there's a hidden file to remove. At any other time
// they end the program at once, and one that's ignored stays ignored.
//
// `sockets.until_signal` would keep a task waiting throughout. The runtime then doesn't start the
// disk early, and a long split takes half as long again.

import io
import tasks
import unix { SignalKind }

// A signal that's held back for this long ends the program anyway, as when the disk has stalled.
const grace = 5s

// `level` is none if the signals couldn't be caught.
pub type Watch { level: Int? }

// A signal that comes during `work` ends the program afterward, even if `work` fails. Only main's
// own task may call this.
pub fn hold_back<E>(work: fn(Watch) fails E) {
  :held(level, _) =
    Signals.catch([:int, :term, :hup], false, grace.ms()) else return work(Watch { level: none })

  work(Watch { level }) catch e {
    end_by(Signals.release(level, true))
    fail e
  }

  end_by(Signals.release(level, false))
}

fn end_by(signal: SignalKind?) {
  kind = signal else return
  Signals.exit_with_signal(kind)
  tasks.quit(kind.exit_code())
}

fn Watch.signal(self) -> SignalKind? {
  :ok(kind) = Signals.received(try @level, 0) else return none
  kind
}

// Fails as a canceled write would, if a signal has come.
pub fn Watch.check(self) {
  if @signal() is not none { fail io.Error { path: "", reason: :canceled } }
}

// Ends the program now if a signal has come.
pub fn Watch.obey(self) { end_by(@signal()) }

// Runs `work`, and cancels its waits if a signal comes.
pub fn Watch.cancel<E>(self, work: fn() fails E) {
  level = @level else return work()
  tasks.cancel_when(work, () => while Signals.received(level, 60_000) is :quiet {})
}
