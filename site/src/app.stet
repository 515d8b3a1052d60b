// Footprints at Your Pace: a stroke becomes animal tracks, in a gait that follows the hand's speed.
import widgets/shortcuts { Command, Listener }
import widgets/toasts
import ./arrow_keys { MainWithArrowKeys }
import ./gait_guide { GaitGuide }
import ./picker { Picker }
import ./sound
import ./stage { Stage }
import ./state/scene
import ./toolbar { Toolbar }

type Shortcut = undo | redo | stop

const commands = [
  Command { id: Shortcut.undo, label: "Undo", keys: "mod+z" },
  Command { id: Shortcut.redo, label: "Redo", keys: "mod+shift+z" },
  Command { id: Shortcut.redo, label: "Redo", keys: "mod+y" },
  Command { id: Shortcut.stop, label: "Stop", keys: "escape" },
]

var listener = Listener()

fn press_key(event: KeyEvent) {
  sound.wake()
  match @listener.press(event, commands) {
    // A held key counts as one press, or it would run through trail after trail.
    some(:undo) => if not event.repeat { scene.undo() }
    some(:redo) => if not event.repeat { scene.redo() }
    some(:stop) => scene.stop()
    none => {}
  }
}

view Page() {
  <MainWithArrowKeys
    class="dark"
    on.pointerdown={sound.wake()}
    on.pointerup={sound.wake()}
    on.keydown={press_key(event)}
  >
    <header>
      <h1>"Footprints " <span>"at your pace"</span></h1>
      <Picker/>
      <Toolbar/>
    </header>
    <Stage/>
    <GaitGuide/>
    <toasts.ToastList/>
  </MainWithArrowKeys>
}
