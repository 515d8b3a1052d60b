// Says which gait the animal is in and lights up its feet as they land, beside a meter of the
// hand's speed. While nothing is moving, any gait can be looked up.
import ./replay_controls { ReplayControls }
import ./rules/gaits { Gait, gait_name }
import ./rules/reading { foot_groups, meter_percent, print_count, reading_at }
import ./state/replay
import ./state/scene

var looked_up = Gait.walk

live now = if scene.playhead is some(playhead) {
  reading_at(playhead, scene.trails, hand_lead_ms: scene.hand_lead_ms)
} else {
  none
}

live animal = @now?.animal else scene.animal
live gait = @now?.gait else @looked_up

pub view GaitGuide() {
  <footer class.replaying={replay.is_on}>
    <ReplayControls/>
    <Footfalls/>
    <Meter/>
  </footer>
}

view Footfalls() {
  <div class="footfalls">
    <h2 aria-live="polite">
      <small>"{@animal.label} "</small>
      {gait_name(@animal, @gait)}
    </h2>
    <ol aria-label="The order that the feet land in">
      for i, feet in foot_groups(@animal, @gait) key i {
        <li aria-current={feet.any(foot => foot == @now?.foot)}>
          {feet.map(foot => foot.label).join(" + ")}
        </li>
      }
    </ol>
  </div>
}

view Meter() {
  <div class="meter" role="group" aria-label="Gaits, from slow to fast">
    for choice in Gait.all { <GaitButton choice={choice}/> }
    if @now is some(now) {
      <span class="needle" style.left="{meter_percent(now.speed)}%"></span>
    }
  </div>
}

view GaitButton(choice: Gait) {
  live count =
    print_count(scene.trails, scene.portions, @animal, choice).with_noun("print", "prints")

  <button
    class="plain {choice.name}"
    aria-pressed={choice == @gait}
    disabled={@now is not none}
    on.click={@looked_up = choice}
  >
    <b>"{gait_name(@animal, choice)} "</b>
    <small style.--letters={@count.size}>{@count}</small>
  </button>
}
