// Works out what a plan says besides its groups and waves: when each bridge is needed, which groups
// are too large, and what would break those up.
import ./bridges { Bridge, assess }
import ./diagram { Call }
import ./plan { GroupLimit, Plan }
import ./suggestions { for_group }

// Groups are given by their positions in the plan.
pub data Advice {
  bridges: List<Bridge>,
  too_large: Set<Size>,
  suggestions: List<Suggestion>,  // In order of group, caller and callee.
}

pub data Suggestion { call: Call, group_at: Size }

// `bridged` are the calls that the plan was made without.
pub fn Advice.new(found: Plan, bridged: [Call], max_group: GroupLimit?) -> Advice {
  var too_large = Set<Size>(), suggestions = List<Suggestion>()
  for group_at, group in found.groups {
    if max_group is some(limit) and group.is_too_large(limit) {
      too_large.add(group_at)
      suggestions.append(for_group(group, limit).map(call => Suggestion { call, group_at }))
    }
  }

  Advice { bridges: assess(found, bridged, max_group), too_large, suggestions }
}
