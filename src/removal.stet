// Decides whether the customer may remove an entry.
import ./assessment { answers_in_force, entry_applies }
import ./draft { Draft }
import ./entries { is_taken, looks_back_far_enough }
import ./question { Place, entry_name }

pub table Unremovable | message: Str {
  unknown             | "the form has no entry with that name, which should be like jobs.2"
  off_branch          | "that entry doesn't apply to your answers so far"
  too_few             | "the form needs all of the entries that are left, so change this one instead"
}

// Returns the entry that has this name, or fails if it has to stay.
pub fn choose_entry(draft: Draft, name: Str, now: Moment) -> Place {
  claim if succeeds { name == entry_name(result.group, result.number) }

  // That entry applies, and so do more than the group's `min`.
  claim if succeeds {
    any item in draft.form.items {
      item is :group(group)
        and group.id == result.group
        and is_taken(group, result.number, answers_in_force(draft, now))
        and is_taken(group, (group.min else 0) + 1, answers_in_force(draft, now))
    }
  }

  (group_id, some(digits)) = name.cut('.') else fail Unremovable.unknown
  group = draft.form.find_group(group_id) else fail Unremovable.unknown
  entry = Place { group: group.id, number: digits.to_int() else fail Unremovable.unknown }
  if digits != "{entry.number}" { fail Unremovable.unknown }  // jobs.02 isn't a name.

  in_force = answers_in_force(draft, now)
  if not entry_applies(group, entry.number, in_force) { fail Unremovable.off_branch }
  if not entry_applies(group, group.min_entries() + 1, in_force) { fail Unremovable.too_few }

  proof looks_back_far_enough(draft.form, group, entry.number, in_force)
  proof looks_back_far_enough(draft.form, group, group.min_entries() + 1, in_force)
  entry
}
