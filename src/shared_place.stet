// Finds a `during` at the named errand's own place, where both neighbors would have to stand.
import ./plan { Square }
import ./scene { Role, Scene }
import ./show { Show }

// The cue on this line is a `during` that would have both neighbors on one square.
pub data SharedPlace { line_number: Int, square: Square }

// It fails with the first such cue in the scene.
pub fn refuse_any(scene: Scene) {
  // No cue is refused like this in a scene that can be played.
  claim if fails {
    every show: Show { not identical(show.scene, scene) }
  }

  for role in Role.all {
    for errand in scene.neighbor(role).errands {
      cue = errand.cue else continue
      named = scene.neighbor(role.other()).errands[cue.named]
      if cue.timing == :during and named.square == errand.square {
        fail SharedPlace { line_number: cue.line_number, square: errand.square }
      }
    }
  }
}
