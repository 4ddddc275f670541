// Says when each bridge is needed: from when its caller moves until its callee has.
import ./diagram { Service }
import ./plan { Plan }

pub data Bridge { caller: Service, callee: Service, need: Need }
pub type Need = not_needed | incomplete | needed(from: Int, to: Int)

// `calls` are the bridged calls, which the plan was made without.
pub fn assess(found: Plan, calls: [(Service, Service)]) -> List<Bridge> {
  places = group_positions(found)
  calls.map(((caller, callee)) => {
    Bridge { caller, callee, need: need(found, places.get(caller), places.get(callee)) }
  })
}

// Where each service's group is in the plan. An unanswered service has none.
fn group_positions(found: Plan) -> Map<Service, Size> {
  var places = Map<Service, Size>()
  for at, group in found.groups {
    for member in group.members { places[member] = at }
  }

  places
}

fn need(found: Plan, caller_place: Size?, callee_place: Size?) -> Need {
  caller_at = caller_place else return :incomplete
  callee_at = callee_place else return :incomplete
  if caller_at == callee_at { return :not_needed }

  from = found.groups[caller_at].wave else return :incomplete
  to = found.groups[callee_at].wave else return :incomplete
  if to < from { :not_needed } else { :needed(from, to) }
}
