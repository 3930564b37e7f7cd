// Rules that the database no longer enforces. Later steps in database.stet drop and replace each
// one. They're kept, unchanged, because a step that has run has to stay in the list.
import server/db_rules

// Replaced by offer_goes_to_the_first, which also settles a tie by `turn`.
pub const offer_goes_to_first = db_rules.always(
  "offer_goes_to_first",
  "offer",
  """
    household_id = (
      select household_id from offer_entry where offer_id = offer.id and bar is null
      order by points desc, applied_on, application_id limit 1)
    and list_size = (select count(*) from offer_entry where offer_id = offer.id)
    """,
)

// Replaced by offer_closes_once, which lets a refusal be excused.
pub const offer_is_final = db_rules.on_update(
  "offer_is_final",
  "offer",
  """
    old.status = 'open'
    and (new.vacancy_id, new.kind, new.household_id, new.made_on, new.list_size)
      = (old.vacancy_id, old.kind, old.household_id, old.made_on, old.list_size)
    """,
)

// Replaced by space_passes_on_fairly, which doesn't let a space follow a resident who had already
// gone.
pub const space_changes_hands_fairly = db_rules.on_update(
  "space_changes_hands_fairly",
  "space",
  """
    case
      when new.held_by is not distinct from old.held_by then true
      when new.held_by is null then exists (
        select 1 from vacancy where space_id = new.id and is_open and given_up_by = old.held_by)
      when old.held_by is null then exists (
        select 1 from offer where status = 'accepted' and household_id = new.held_by
          and vacancy_id = (select max(id) from vacancy where space_id = new.id))
      else exists (
        select 1 from stay where household_id = new.held_by and ends_before is null
          and old.held_by = (
            select earlier.household_id from stay earlier
            where earlier.resident_id = stay.resident_id and earlier.id < stay.id
            order by earlier.id desc limit 1))
    end
    """,
)
