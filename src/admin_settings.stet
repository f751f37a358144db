// At each start, ADMIN_NAME and ADMIN_PASSWORD say who the one admin is.
import error
import settings
import server/account
import server/members
import server/rules
import ./access
import ./state { database }

// Call this before serving, and don't serve if it fails, since a leaked password may still work.
pub fn apply() {
  is_new_store = database.members().list(limit: 1).items.is_empty()
  name = settings.text("ADMIN_NAME") else {
    if is_new_store {
      Log.line("there are no accounts. To add an admin, set ADMIN_NAME and ADMIN_PASSWORD")
    } else if settings.secret("ADMIN_PASSWORD") is not none {
      warn("ADMIN_NAME: it isn't set")
    }

    return
  }

  replace_admin(name) catch problem {
    // To serve a new store without its admin would let a stranger join under their name.
    if problem.cause is not :setting or is_new_store { fail problem }
    warn(problem.detail())
  }
}

fn warn(why: LogLine) {
  Log.line("WARNING: ADMIN_NAME and ADMIN_PASSWORD changed nothing: {why}")
}

fn bad_setting(why: error.Sentence) -> error.Error { error.failed(why, :setting, :app) }

fn replace_admin(name: Str) {
  named = database.members().any_by_name(name)
  if named is some(member) and member.role < access.admin_role {
    fail bad_setting("ADMIN_NAME: a member who isn't the admin has it")
  }

  // The library doesn't show a member's hash, so the State has one to compare the setting with.
  comparable = if named is not none and database.state().admin_password_hash is some(last) {
    account.hash_env_password_if_changed("ADMIN_PASSWORD", account.PasswordRules {}, last)
      else return
  } else {
    account.hash_env_password("ADMIN_PASSWORD", account.PasswordRules {})
  }

  typed = settings.secret("ADMIN_PASSWORD") else panic("it has just been hashed")
  password = members.hash_password(typed.expose(), database)

  // Whoever knew the old password may have appointed any of these.
  staff = access.staff(database.members())
  database.change(rules.no_caller(), (state, tx) => {
    tx.allow_when_full()
    by_operator = members.allowed_by_app()
    for member in staff {
      members.set_role(edit tx, member.id, access.researcher_role, by_operator, database)
    }

    id = named?.id else members.add_account(edit tx, name, password, database).id
    members.set_password(edit tx, id, password, by_operator, database)
    members.set_role(edit tx, id, access.admin_role, by_operator, database)
    state.admin_password_hash = comparable
  }) catch failure {
    if failure.server_kind() is not :bad_name | :name_size | :name_taken { fail failure }
    fail bad_setting("ADMIN_NAME: a new member can't have that name")
  }

  Log.line(
    "admin: {name} is the one admin, with the password in ADMIN_PASSWORD. Their sessions have ended, and every curator is now a researcher, as is any other admin"
  )
}
