// The order of ending among processes of one rank. Each has a turn, which follows from its
// standing, its grace and who relies on it. roster.stet keeps the processes in that order.
part of ranking

// Processes of one rank are ended in this order. An app is any process whose own rank is above
// :unneeded, and all the apps come before any helper that one of them may be using.
pub type Turn =
  // It's in grace, ranks :background and waits for nobody.
  | ready_in_grace
  // Any other that waits for nobody.
  | ready
  // An app that isn't in grace, and whose rank comes from a client of the same rank.
  | dependent_app
  // It's in grace, and another relies on it, or its rank comes from a client of the same rank.
  | waiting_in_grace
  // A hidden process whose rank comes through a cap, but which another relies on.
  | needed_helper
  // A hidden process whose rank comes from a client of the same rank.
  | dependent_helper

pub fn Graph.turn(self, process: u32) -> Turn {
  Node { own_rank, is_in_grace, standing, .. } = @nodes[process]
  if is_in_grace {
    if standing.is_from_an_equal() or @bindings.is_relied_on(process) { return :waiting_in_grace }
    return if standing.rank == :background { :ready_in_grace } else { :ready }
  }

  if standing.support is none { return :ready }
  if own_rank != :unneeded {
    return if standing.is_from_an_equal() { :dependent_app } else { :ready }
  }

  if standing.is_from_an_equal() { return :dependent_helper }
  if @bindings.is_relied_on(process) { :needed_helper } else { :ready }
}

// If a service is in grace or its rank comes through a cap, any of its bindings may decide its
// turn.
fn Graph.requeue_service(edit self, service: u32) {
  Node { is_in_grace, standing, .. } = @nodes[service]
  if not standing.is_from_an_equal() and (is_in_grace or standing.support is not none) {
    @requeued.push(service)
  }
}
