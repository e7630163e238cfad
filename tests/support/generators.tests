// Draws steps and phones that reach what evenly drawn ones seldom would.
import importance { Rank, Visibility }
import random
import ./trial { Step, Trial }

// Most processes are hidden and most bindings have no cap, so that chains and cycles get long.
pub fn random_step(edit rng: random.Rng) -> Step {
  pick = u8(rng.below(256))
  visibility = if rng.chance(0.7) { Visibility.hidden } else { Visibility.all[rng.below(5)] }
  cap = if rng.chance(0.6) { Rank.focused } else { Rank.all[rng.below(5)] }
  match rng.below(100) {
    0..=4 => :start(visibility)
    5..=6 => :stop(pick)
    7 => :reclaim(pick, cap)
    8 => :resize(pick, u8(rng.below(256)))
    9..=44 => :bind(pick, u8(rng.below(256)), cap)
    45..=59 => :unbind(pick)
    60..=69 => :take_changes
    else => :show(pick, visibility)
  }
}

// An app is often shown just long enough to take a hold. The holds are short, so that ends tie.
pub fn random_hold_steps(edit rng: random.Rng) -> List<Step> {
  pick = u8(rng.below(256))
  hold = Step.hold(pick, rng.between(0, 6), Rank.all[rng.below(5)])
  match rng.below(20) {
    0..=3 => [:show(pick, Visibility.all[rng.between(1, 4)]), hold, :show(pick, :hidden)]
    4..=5 => [hold]
    6 => [:release(pick)]
    7..=8 => [:advance_by(rng.between(-1, 4))]
    9 => [:set_grace_period(max(rng.between(-2, 6), 0))]
    else => [random_step(edit rng)]
  }
}

// A focused app caps many services at one rank, which gives ties and cycles of every kind there.
pub fn tied_trial(edit rng: random.Rng, grace_period: Size = 0) -> Trial {
  var trial = Trial {}
  tied = Visibility.all[rng.between(1, 3)]
  visibilities = [Visibility.hidden, :hidden, :hidden, :working, tied]
  count = rng.between(3, 10)
  trial.run([:set_grace_period(grace_period), :start(:focused)])
  trial.run(List.filled(count, Step.start(:hidden)))
  for _ in 0..5 * count {
    service = u8(rng.between(1, count))
    step: Step = match rng.below(10) {
      0..=2 => :bind(0, service, tied.rank)
      3..=6 => :bind(u8(rng.between(1, count)), service, :focused)
      7 => :unbind(u8(rng.below(256)))
      else => :show(service, visibilities[rng.below(visibilities.size)])
    }

    trial.run([step])
  }

  trial
}
