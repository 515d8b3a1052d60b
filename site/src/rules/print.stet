// The mark that one foot leaves on the snow.
import ./path { Pose }
import ./stepper { Step }

// No foot reaches this far from the middle of its print.
pub const print_radius = 24.0

// `time` is in milliseconds from when the animal set out. A scuff is made by treading on the spot.
pub data Print { step: Step, pose: Pose, time: F64, speed: Size, is_scuff: Bool, seed: Int }
