// Making the fleet office's account at startup. This module may remove any member, so package.stet
// lets only main use it.
import server/members
import server/saved_state { Draft }
import ./access
import ./state { database }

// If the settings name a new account, this makes it and removes the earlier ones. That's one
// change, so a crash can't leave both or neither. A name is only ever used once, so none can come
// back.
pub fn set_up() {
  members.add_admin_from_env_with(
    "OFFICE_NAME",
    "OFFICE_PASSWORD",
    database,
    access.office_role,
    (Draft { tx, .. }, added) => {
      for member in tx.members.list().items {
        if access.is_office(member.role) and member.id != added.id {
          members.remove_account(edit tx, member.id, members.allowed_by_app(), database)
        }
      }
    },
  )
}
