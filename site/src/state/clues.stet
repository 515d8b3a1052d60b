// The Clues switch, and which signs show.
import storage
import ../rules/reading { Sign, signs_beside, signs_shown }
import ./demo
import ./replay
import ./scene

live setting = storage.slot("clues", false)

pub live are_on = @setting.value

pub live signs = if @are_on {
  signs_shown(scene.trails, scene.portions)
} else if replay.is_on or demo.trail is not none {
  newest_signs()
} else {
  List<Sign>()
}

fn newest_signs() -> List<Sign> {
  portion = scene.portions.last() else return []
  signs_beside(scene.trails, scene.portions.size - 1, portion.count)
}

pub fn toggle() { @setting.set(not @are_on) }
