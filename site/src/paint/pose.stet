// Body language. Angles are in radians from straight down, and are positive toward the front.
// `phase` goes around once in each pair of steps.
import math { pi }
import ../rules/cast { Gait }

pub data Limb { upper: F64 = 0.0, lower: F64 = 0.0 }

pub type Mouth = shut | smile | grimace

pub data Pose {
  // How far the hips are above their usual height, in meters.
  bounce: F64 = 0.0,
  lean: F64 = 0.0,
  near_leg: Limb = Limb { upper: 0.12, lower: 0.05 },
  far_leg: Limb = Limb { upper: -0.12, lower: -0.1 },
  near_arm: Limb = Limb {},
  far_arm: Limb = Limb {},
  mouth: Mouth = :shut,
}

pub fn limb(upper: F64, lower: F64) -> Limb { Limb { upper, lower } }

data Stride {
  reach: F64,
  knee: F64,
  pump: F64,
  elbow: F64,
  lean: F64,
  spring: F64,
  crouch: F64 = 0.0,
}

table stride_of(gait: Gait) -> Stride {
  :shuffle => Stride { reach: 0.5, knee: 0.9, pump: 0.5, elbow: 1.8, lean: 0.3, spring: 0.12 }
  :mime    => Stride { reach: 0.4, knee: 0.4, pump: 1.5, elbow: 1.6, lean: 0.05, spring: 0.06 }
  :trot    => Stride { reach: 1.1, knee: 1.9, pump: 0.4, elbow: 2.3, lean: -0.15, spring: 0.35 }
  :lope    => Stride { reach: 1.05, knee: 1.0, pump: 1.1, elbow: 0.4, lean: 0.35, spring: 0.28 }
  :scuttle => Stride { reach: 0.7, knee: 1.0, pump: 0.6, elbow: 1.2, lean: 0.75, spring: 0.06, crouch: 0.5 }
  :penguin => Stride { reach: 0.6, knee: 0.1, pump: 0.1, elbow: -0.5, lean: -0.1, spring: 0.24 }
}

fn striding(stride: Stride, phase: F64) -> Pose {
  swing = phase.sin()
  arm = swing * stride.pump
  Pose {
    bounce: swing.abs() * stride.spring - stride.crouch * 0.25,
    lean: stride.lean,
    near_leg: leg(stride, phase),
    far_leg: leg(stride, phase + pi),
    near_arm: limb(-arm, stride.elbow - arm),
    far_arm: limb(arm, stride.elbow + arm),
  }
}

// A knee bends while its leg swings forward.
fn leg(stride: Stride, phase: F64) -> Limb {
  thigh = phase.sin() * stride.reach
  limb(thigh + stride.crouch, thigh - stride.crouch - stride.knee * max(0.0, phase.cos()))
}

pub fn walking(phase: F64) -> Pose {
  striding(
    Stride { reach: 0.38, knee: 0.45, pump: 0.3, elbow: 0.2, lean: 0.03, spring: -0.04 },
    phase,
  )
}

pub fn jogging(gait: Gait, phase: F64) -> Pose {
  Pose { ..striding(stride_of(gait), phase), mouth: :grimace }
}

pub fn sneaking(phase: F64) -> Pose {
  tiptoe = Stride {
    reach: 0.75,
    knee: 1.3,
    pump: 0.0,
    elbow: 0.0,
    lean: 0.5,
    spring: 0.0,
    crouch: 0.5,
  }

  Pose {
    ..striding(tiptoe, phase),
    near_arm: limb(0.6, 2.4),
    far_arm: limb(1.0, 2.2),
    mouth: :grimace,
  }
}

pub const hurdling = Pose {
  lean: 0.5,
  near_leg: limb(1.5, 1.5),
  far_leg: limb(-0.9, -1.8),
  far_arm: limb(1.5, 1.6),
  mouth: :grimace,
}

// "No, you go ahead."
pub fn waving(phase: F64) -> Pose {
  Pose { lean: 0.05, far_arm: limb(1.65, 2.1 + phase.sin() * 0.8), mouth: :grimace }
}

// A holder faces the doorway, and has the near hand on the door.
pub const holding = Pose {
  lean: -0.05,
  near_arm: limb(1.3, 1.7),
  far_arm: limb(-0.3, -0.1),
  mouth: :smile,
}

pub const scanning = Pose { ..holding, far_arm: limb(2.0, 3.9), mouth: :shut }

// "I insist."
pub fn insisting(phase: F64) -> Pose {
  sweep = phase.sin()
  Pose {
    ..holding,
    lean: 0.45 + sweep * 0.15,
    far_arm: limb(-1.7 + sweep * 0.5, -2.2 + sweep * 0.7),
  }
}

// It was never a jog. They were just loosening up.
pub fn stretching(phase: F64) -> Pose {
  Pose { lean: phase.sin() * 0.35, near_arm: limb(2.4, 3.2), far_arm: limb(-2.4, -3.2) }
}
