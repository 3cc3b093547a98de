// Draw any looping line, and it's corrected into a roller coaster that only just works.
import icons { Icon }
import widgets/shortcuts
import widgets/toasts
import widgets/tooltips
import ./camera { Camera }
import ./dashboard { Dashboard }
import ./ledger { Ledger }
import ./link
import ./park { Park }
import ./pen
import ./ride
import ./samples { Sample }
import ./workshop

type Shortcut = undo | redo | play | abandon

const commands = [
  shortcuts.Command { id: Shortcut.undo, label: "Undo", keys: "mod+z" },
  shortcuts.Command { id: Shortcut.redo, label: "Redo", keys: "mod+shift+z" },
  shortcuts.Command { id: Shortcut.play, label: "Ride or pause", keys: "p" },
  shortcuts.Command { id: Shortcut.abandon, label: "Abandon this line", keys: "escape" },
]

fn run(shortcut: Shortcut) {
  match shortcut {
    :undo => workshop.undo_drawing()
    :redo => workshop.redo_drawing()
    :play => ride.play_or_pause()
    :abandon => pen.cancel()
  }
}

view Page() {
  var listener = shortcuts.Listener()

  <main on.keydown={if @listener.press(event, commands) is some(shortcut) { run(shortcut) }}>
    <header>
      <hgroup>
        <h1>"Barely Enough " <span>"Coaster"</span></h1>
        <p>"Scribble a loop in the sky. We'll change just enough to get the car round."</p>
      </hgroup>
      <div class="buttons"><Samples/><Tools/></div>
    </header>
    <div class="stage">
      <Park/>
      <Dashboard/>
    </div>
    <aside>
      <CloseCalls/>
      <LimitSlider/>
      <Ledger/>
      <Camera/>
    </aside>
    <toasts.ToastList/>
    <tooltips.Tooltips/>
  </main>
}

view Samples() {
  <div class="group" role="group" aria-label="Ready-made drawings">
    for sample in Sample.all {
      <button class="small" on.click={workshop.build(sample.drawing())}>{sample.label}</button>
    }
    <button class="small" on.click={workshop.build(samples.doodle(u32(Random.below(1_000_000))))}>
      <Icon name={icons.dices}/>
      "Surprise me"
    </button>
  </div>
}

view Tools() {
  <div class="group">
    <button
      class="small ghost icon"
      aria-label="Undo"
      data-tip="Back to the last drawing"
      disabled={not workshop.can_undo}
      on.click={workshop.undo_drawing()}
    >
      <Icon name={icons.undo_2}/>
    </button>
    <button
      class="small ghost icon"
      aria-label="Redo"
      data-tip="On to the next drawing"
      disabled={not workshop.can_redo}
      on.click={workshop.redo_drawing()}
    >
      <Icon name={icons.redo_2}/>
    </button>
    <button class="small ghost" on.click={workshop.copy_link()}>
      <Icon name={icons.link}/>"Copy link"
    </button>
  </div>
}

view CloseCalls() {
  tuned = workshop.built.tuned

  <div class="close-calls">
    <label>
      <input
        type="checkbox"
        role="switch"
        checked={workshop.has_close_calls}
        on.change={workshop.set_close_calls(checked)}
      />
      "Make every hill a close call"
    </label>
    <p class="muted" role="status">
      "Close calls: {tuned.close_calls()} of {tuned.hill_count().with_noun("hill", "hills")}"
    </p>
  </div>
}

view LimitSlider() {
  <div class="limit">
    <div class="setting">
      <label for="limit">
        if workshop.has_close_calls {
          "Raise or lower a hill by at most"
        } else {
          "Lower a hill by at most"
        }
      </label>
      <strong>"{workshop.limit} m"</strong>
    </div>
    <input
      id="limit"
      type="range"
      min="0"
      max={link.greatest_limit}
      value={workshop.limit}
      on.input={workshop.set_limit(value)}
    />
    <small class="muted">
      if workshop.has_close_calls {
        "A hill that needs more gets a chain, or a brake if it's too low and the car can spare the speed. "
      } else {
        "A hill that needs more keeps its height, and gets a chain. "
      }
      "Rounding a sharp top may take off a few meters more."
    </small>
  </div>
}
