// Whom a report adds as users, on the default plan.
part of state

// A report's new names that belong on the default plan. Each list is in order.
pub data NewUsers { added: List<Text> = [], no_room: List<Text> = [] }

// Puts a report's new names on the default plan, if there is one, for as long as there's room.
fn State.add_new_users(edit self, edit tx: Tx, used_bytes: Map<Text, ByteCount>) -> NewUsers {
  claim if @default_plans.row(default_key) is some(default) {
    result == (old self).split_by_room(used_bytes, default.except)
  } else {
    result.added.is_empty() and result.no_room.is_empty()
  }

  claim every user: Text {
    if result.added.has(user) {
      (old @quotas).row(user) is none
        and @default_plans.row(default_key) is some(default)
        and @enrollments.row(user)?.plan == some(default.plan)
        and @plans.row(default.plan) is some(plan)
        and @quotas.row(user) == some(Quota(plan.limits))
    } else {
      @quotas.row(user) == (old @quotas).row(user)
        and @enrollments.row(user) == (old @enrollments).row(user)
    }
  }

  claim if (old self).adds_up() { @adds_up() }

  default = @default_plan() else return NewUsers {}
  new_users = @split_by_room(used_bytes, default.except)
  for done, user in new_users.added {
    invariant every other: Text {
      if new_users.added[..done].has(other) {
        @enrollments.row(other)?.plan == some(default.plan)
          and @plans.row(default.plan) is some(plan)
          and @quotas.row(other) == some(Quota(plan.limits))
      } else {
        @quotas.row(other) == (old @quotas).row(other)
          and @enrollments.row(other) == (old @enrollments).row(other)
      }
    }

    invariant if (old self).adds_up() { @adds_up() }

    @enroll(edit tx, user, default.plan)
  }

  new_users
}

// Splits the eligible names into those that fit under `max_users` and the rest. It adds nobody.
fn State.split_by_room(self, used_bytes: Map<Text, ByteCount>, except: [Text]) -> NewUsers {
  claim every name in result.added { @may_be_added(name, used_bytes, except) }
  claim result.added.is_sorted() and @quotas.size() + result.added.size <= max_users

  // A name is left out only for want of room, and never in favor of a later one.
  claim every name: Text {
    if @may_be_added(name, used_bytes, except) and not result.added.has(name) {
      @quotas.size() + result.added.size == max_users
        and every added in result.added { added <= name }
    }
  }

  // Just those are in `no_room`.
  claim result.no_room.is_sorted()
  claim every name: Text {
    result.no_room.has(name)
      == (@may_be_added(name, used_bytes, except) and not result.added.has(name))
  }

  names = @eligible_names(used_bytes, except)
  fitting = min(names.size, max_users - @quotas.size())
  NewUsers { added: copy names[..fitting], no_room: copy names[fitting..] }
}

// Returns, in order, the names that a report would add if there were room for them all.
fn State.eligible_names(self, used_bytes: Map<Text, ByteCount>, except: [Text]) -> List<Text> {
  claim every name: Text { result.has(name) == @may_be_added(name, used_bytes, except) }
  claim result.is_sorted() and every name: Text { result.count(other => other == name) <= 1 }

  left_out = Set.of(except)
  var names = List<Text>()
  for name, bytes in used_bytes {
    // File servers go on reporting 0 for an account that has been emptied.
    if bytes > 0 and is_name(name) and not @quotas.has(name) and not left_out.has(name) {
      names.push(name)
    }
  }

  names.sort()
  names
}

spec fn State.may_be_added(
  self,
  name: Str,
  used_bytes: Map<Text, ByteCount>,
  except: [Text],
) -> Bool {
  (used_bytes.get(name) else 0) != 0
    and @quotas.row(name) is none
    and is_name(name)
    and every left_out in except { left_out != name }
}
