// A process manager that passes importance from visible apps to the services that they use, and
// decides who runs, who is frozen and who is ended.

pub module

import ./core/ranks

// From least to most important: :unneeded, :background, :perceptible, :visible and :focused.
pub type Rank = ranks.Rank

// :hidden, :working, :perceptible, :visible or :focused, which earn the five ranks in order.
pub type Visibility = ranks.Visibility

// :frozen, :low_queue, :normal_queue or :top_queue. A rank's is `rank.placement`.
pub type Placement = ranks.Placement
