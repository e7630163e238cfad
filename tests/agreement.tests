// Generated runs, in which the manager has to agree with a plain model after every step.
import importance { Rank, Visibility }
import random
import ./support/generators { random_hold_steps, random_step, tied_trial }
import ./support/trial { Step, Trial }

test "any steps agree with a full recalculation" (steps: List<Step>) {
  var trial = Trial {}
  trial.run([:start(:focused), :start(:hidden), :start(:hidden)])
  trial.run(steps)
}

test "a long run agrees with a full recalculation" (seed: u32) {
  set_time_limit(120s)
  var rng = random.new(seed), trial = Trial {}
  trial.run(List.filled(rng.between(2, 20), Step.start(:hidden)))
  trial.run(List.filled_by(300, _ => random_step(edit rng)))
}

// One service has so many bindings that a search through them often gives up.
test "a run around a crowded service agrees with a full recalculation" (seed: u32) {
  set_time_limit(120s)
  var rng = random.new(seed), trial = Trial {}
  trial.run(List.filled(6, Step.start(:hidden)))
  for _ in 0..rng.between(20, 80) { trial.apply(:bind(u8(rng.below(6)), 0, :focused)) }
  for _ in 0..40 {
    visibility = if rng.chance(0.5) { Visibility.visible } else { :hidden }
    trial.run([:show(u8(rng.below(6)), visibility), random_step(edit rng)])
  }
}

test "a long run with holds agrees with a full recalculation" (seed: u32) {
  set_time_limit(120s)
  var rng = random.new(seed), trial = Trial {}
  trial.run(List.filled(rng.between(2, 10), Step.start(:hidden)))
  for _ in 0..120 { trial.run(random_hold_steps(edit rng)) }
  for spared in trial.process_ids {
    var sparing = copy trial
    sparing.reclaim(10_000, Rank.all[rng.below(5)], spared)
    sparing.compare()
  }

  while not trial.model.processes.is_empty() { trial.run([:reclaim(255, :focused)]) }
}

test "equals are ended in order, and never before an app that depends on them" (seed: u32) {
  set_time_limit(120s)
  var rng = random.new(seed), trial = tied_trial(edit rng)
  while not trial.model.processes.is_empty() { trial.run([:reclaim(255, :focused)]) }
}

fn spare_each(tied: Trial) {
  for pick, spared in tied.process_ids {
    var in_steps = copy tied, at_once = copy tied
    for _ in 0..4 { in_steps.run([:reclaim_sparing(255, :focused, u8(pick))]) }
    at_once.reclaim(10_000, :focused, spared)
    at_once.compare()
    expect at_once.phone.has(spared) and at_once.model == in_steps.model
  }
}

test "whichever of those is spared, the others go in order for as long as they may" (seed: u32) {
  set_time_limit(120s)
  var rng = random.new(seed)
  spare_each(tied_trial(edit rng))
}

test "equals go in order when some are in grace, and some have other holds too" (seed: u32) {
  set_time_limit(120s)
  var rng = random.new(seed), trial = tied_trial(edit rng, grace_period: 5)
  for _ in 0..rng.between(0, 6) {
    pick = u8(rng.between(1, trial.process_ids.size - 1))
    trial.run([:show(pick, :working)])
    if rng.chance(0.3) { trial.run([:hold(pick, rng.between(1, 8), :background)]) }
    trial.run([:show(pick, :hidden), :advance_by(rng.between(0, 1))])
  }

  spare_each(trial)
  while not trial.model.processes.is_empty() { trial.run([:reclaim(255, :focused)]) }
}

test "every graph of three processes and two kinds of binding agrees as its apps come and go" {
  set_time_limit(120s)
  var trial = Trial {}
  trial.run(List.filled(3, Step.start(:hidden)))
  pairs: List<(u8, u8)> = [(0, 1), (0, 2), (1, 0), (1, 2), (2, 0), (2, 1)]
  caps: List<Rank?> = [none, :perceptible, :focused]
  for (from, to) in pairs {
    if each(caps) is some(cap) { trial.apply(:bind(from, to, cap)) }
  }

  trial.run([:show(0, :focused), :show(1, each(Visibility.all)), :show(0, :perceptible)])
  trial.run([:show(0, :hidden), :show(2, :visible), :unbind(0), :show(2, :hidden), :stop(1)])
}
