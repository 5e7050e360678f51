// None of these rules holds today. A step that has run has to stay as it is, so database.stet still
// adds each one, and drops it in a later release.
import server/db_rules

// This went when outfits could be unpacked. See `unpacked_outfit_ends`.
pub const packed_outfit_stays_packed = db_rules.on_update(
  "packed_outfit_stays_packed",
  "outfit",
  "new.is_packed or not old.is_packed",
).ignorable()

// These three went when donations could be corrected. See `outfit_stays_as_packed`,
// `item_stays_as_packed` and `donation_stays_as_packed`.
pub const outfit_stays_as_checked = db_rules.on_update(
  "outfit_stays_as_checked",
  "outfit",
  "new.request_id = old.request_id and new.worn_with = old.worn_with",
).ignorable()

pub const item_stays_as_checked =
  db_rules.on_update("item_stays_as_checked", "outfit_item", "false").ignorable()

pub const donation_stays_as_checked = db_rules.on_update(
  "donation_stays_as_checked",
  "donation",
  """
    (new.kind = old.kind and new.size = old.size and new.warmth = old.warmth)
    or not exists (select 1 from outfit_item where donation_id = new.id)
    """,
).ignorable()

// These two went when a delivery could be undone, which leaves its outfit packed. See
// `unpacked_outfit_ends`, `undelivered_outfit_is_not_kept` and `delivery_is_kept_unless_undone`.
pub const undone_outfit_ends = db_rules.on_update(
  "undone_outfit_ends",
  "outfit",
  """
    ((new.is_packed or not old.is_packed) and (new.is_delivered or not old.is_delivered))
    or not exists (select 1 from outfit where id = new.id)
    """,
)

pub const delivery_is_kept = db_rules.on_delete("delivery_is_kept", "delivery", "false")
