// Counts the frames that hide the stars, and tells a broken sky from an interruption.

// A cloud of more frames than this is an interruption, and not part of a broken sky.
const longest_brief_cloud = 5.0

// The most frames from one clear frame to the next, across a brief cloud.
const longest_gap = longest_brief_cloud + 1.0

// How much each clear frame counts toward the cloudiness.
const cloudiness_gain = 0.07

// One cloud may hide a slip. But with this much cloudiness they keep coming, and there may never be
// two clear frames in a row to learn from.
const broken_cloudiness = 0.02

// How many frames it is from one clear frame to the next, if any cloud between them was brief.
pub type Gap = F64 where 1.0 <= it <= longest_gap

// How many frames brief clouds have lately hidden, for each clear one.
pub type Cloudiness = F64 where 0.0 <= it <= longest_gap

pub type Clouds {
  hidden: F64 = 0.0,  // how many frames in a row haven't shown the stars
  pub readonly cloudiness: Cloudiness = 0.0,
}
  claim @hidden >= 0.0

pub fn Clouds.new() -> Clouds { Clouds {} }

pub fn is_brief(hidden_frames: F64) -> Bool { hidden_frames <= longest_brief_cloud }

pub fn Clouds.is_clear(self) -> Bool { @hidden == 0.0 }

// Takes in a frame that didn't show the stars.
pub fn Clouds.hide(edit self) { @hidden += 1.0 }

// Takes in a frame that shows them, and returns the gap since the last one that did. Returns none
// after an interruption or a lone cloud, when what they did meanwhile may not have been drift.
pub fn Clouds.clear(edit self) -> Gap? {
  hidden = replace(edit @hidden, 0.0)
  if not is_brief(hidden) { return none }
  is_tracked = hidden == 0.0 or @cloudiness >= broken_cloudiness
  @cloudiness = (1.0 - cloudiness_gain) * @cloudiness + cloudiness_gain * hidden
  if is_tracked { 1.0 + hidden } else { none }
}
