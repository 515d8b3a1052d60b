// Footprints at Your Pace: a stroke becomes animal tracks, in a gait that follows the hand's speed.
import widgets/toasts
import ./gait_guide { GaitGuide }
import ./picker { Picker }
import ./sound
import ./stage { Stage }
import ./toolbar { Toolbar }

view Page() {
  <main class="dark" on.pointerdown={sound.wake()} on.pointerup={sound.wake()} on.keydown={sound.wake()}>
    <header>
      <h1>"Footprints " <span>"at your pace"</span></h1>
      <Picker/>
      <Toolbar/>
    </header>
    <Stage/>
    <GaitGuide/>
    <toasts.ToastList/>
  </main>
}
