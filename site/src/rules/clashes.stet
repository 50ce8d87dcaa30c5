// Finds actions that had a button each, and now share one.
import ./promises
import ./readings { Role }
import ./rewriting { Slot }
import ./setup { Action, Id, Platform, Setup }

// Two actions that a line names.
pub data Clash { first: Id, second: Id }

fn share_a_button(first: Id, second: Id, target: Platform) -> Bool {
  claim if target.bindings.get(first) == target.bindings.get(second)
      and target.control_for(first) is not none {
    result
  }

  one = target.control_for(first) else return false
  other = target.control_for(second) else return false
  one.is_same_button(other)
}

fn clash_between(one: Role, other: Role, target: Platform) -> Clash? {
  // Two old controls whose actions are bound to one new control are always caught.
  claim if one.old_control != other.old_control
      and one.action is some(a)
      and other.action is some(b)
      and target.control_for(a) is not none
      and target.bindings.get(a) == target.bindings.get(b) {
    result is not none
  }

  // Nothing else is, unless two new controls have one name.
  claim if result is some(clash) {
    one.old_control != other.old_control
      and (one.action, other.action) == (some(clash.first), some(clash.second))
      and target.control_for(clash.first) is some(a)
      and target.control_for(clash.second) is some(b)
      and a.is_same_button(b)
  }

  (first, second) = (try one.action, try other.action)
  if one.old_control == other.old_control or not share_a_button(first, second, target) {
    return none
  }

  Clash { first, second }
}

pub spec fn has_clash(slots: Map<Int, Slot>, target: Platform) -> Bool {
  any at, slot in slots {
    any later_at, later in slots {
      at < later_at and slots_clash(slot.roles(), later.roles(), target)
    }
  }
}

spec fn slots_clash(roles: [Role], later_roles: [Role], target: Platform) -> Bool {
  any one in roles {
    any other in later_roles { clash_between(one, other, target) is not none }
  }
}

// Returns the first pair of mentions in a line that named two buttons, and would now name one.
pub fn in_line(slots: Map<Int, Slot>, target: Platform) -> Clash? {
  claim (result is not none) == has_clash(slots, target)
  claim result is not none or promises.keeps_buttons_apart(slots, target)

  for at, slot in slots {
    for later_at, later in slots {
      if at < later_at and among(slot.roles(), later.roles(), target) is some(clash) {
        return clash
      }
    }
  }

  none
}

fn among(roles: [Role], later_roles: [Role], target: Platform) -> Clash? {
  claim (result is not none) == slots_clash(roles, later_roles, target)

  for one in roles {
    for other in later_roles {
      if clash_between(one, other, target) is some(clash) { return clash }
    }
  }

  none
}

// Returns the other actions in the same scope that have come to share this one's button, whether or
// not any line names both.
pub fn rivals(action: Action, setup: Setup, target: Platform) -> List<Action> {
  setup.actions.filter(other => {
    shared_before = other.old_controls.any(control => action.old_controls.has(control))
    other.id != action.id
      and other.scope == action.scope
      and not shared_before
      and share_a_button(action.id, other.id, target)
  })
}
