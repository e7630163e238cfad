// Runs a million holds out, on as many processes and then on one. This would never finish if a call
// went through the holds that it doesn't touch.
import importance { Change, Manager }
import random
import ./checks { confirm }

const size = 1_000_000

fn one_hold_each() {
  var phone = Manager()
  apps = List.filled_by(size, _ => phone.start("app", :visible))
  for at, app in apps { phone.take_hold(app, "job", at + 1) }
  for app in apps { phone.set_visibility(app, :hidden) }
  confirm(phone.take_changes().all(change => change.after == :normal_queue), "every app runs")

  var skipper = copy phone
  for at, app in apps {
    before = phone.recomputed
    confirm(phone.advance_to(at).is_empty(), "nothing runs out early")
    confirm(phone.recomputed == before, "an idle move recomputes nothing")
    confirm(phone.advance_to(at + 1).map(hold => hold.process) == [app], "one hold runs out")
    confirm(phone.recomputed == before + 1, "only its app is recomputed")
    frozen = Change { process: app, before: :normal_queue, after: :frozen }
    confirm(phone.take_changes() == [frozen], "only its app is frozen")
  }

  confirm(skipper.advance_to(size).map(hold => hold.process) == apps, "one move reports them all")
}

fn all_on_one_process() {
  var phone = Manager(), rng = random.new(1)
  mail = phone.start("mail", :visible, memory: 1)
  var ends = List.filled_by(size, at => at + 1)
  rng.shuffle(edit ends)
  for end in ends { phone.take_hold(mail, "send", end) }
  phone.set_visibility(mail, :hidden)
  for time in 1..=size / 2 {
    confirm(phone.advance_to(time).size == 1, "one hold runs out")
    confirm(phone.chain(mail).hold?.end == size, "the chain is the hold that ends last")
  }

  cut_short = phone.reclaim(1, up_to: :visible).ended[0].cut_short.map(hold => hold.end)
  confirm(cut_short == ends.filter(end => end > size / 2), "the rest are cut short in order")
  confirm(phone.next_hold_end() is none, "no hold is left")
}

fn main() {
  one_hold_each()
  all_on_one_process()
}
