// Auditors' accounts. The admin invites each auditor, who then chooses their own password.
import error
import json { Json }
import server/account { Password }
import server/auth
import server/db { Tx }
import server/http { Anyone, NoLimit, Request, Response, SignedIn, Staff }
import server/members
import server/members_sql
import server/password_reset
import server/verbs { Verbs }

pub const accounts = members_sql.Accounts {}

pub fn add_routes(edit router: http.Router<Text>) {
  router.with(members.slow, group => {
    group.write("POST /join", join)
    group.write("POST /login", log_in)
    group.write("POST /password", change_password)
  })

  router.write("POST /logout", log_out)

  // A code is never stored, so a retry can't be sent the same one.
  router.change("POST /auditors", invite, key: :ignored)
  router.change_after("POST /auditors/:name/disable", find_id, disable)
}

// Returns the auditor who would sign in with this name. It can't be asked inside a transaction, and
// needn't be, since an account is never renamed or removed, and joining is never undone.
pub fn named(name: Str) -> members.Member? { members_sql.by_name(name) }

data Invitation is Json { name: Text }

fn invite(admin: Staff<Text>, edit tx: Tx, invitation: Invitation) -> Response {
  code = auth.new_token()
  _ = password_reset.invite_by_hand(
    edit tx,
    invitation.name,
    code,
    members.as_staff(admin),
    accounts,
  )
  http.json_with_token(201, "code", code)
}

data Joining is Json { code: Text, password: Password }

fn join(_: Anyone<NoLimit>, request: Request, form: Joining) -> Response {
  password_reset.finish(request, form.code, form.password, accounts, (_, _) => http.empty(204))
}

// The library slows down anyone who guesses passwords.
fn log_in(_: Anyone<NoLimit>, request: Request) -> Response {
  members.log_in_by_name(request, accounts)
}

fn log_out(caller: SignedIn<Text>, request: Request) -> Response {
  members.log_out(request, caller, accounts)
}

data PasswordChange is Json { password: Password, new_password: Password }

// Ends all of the caller's sessions, and replies with a new token.
fn change_password(caller: SignedIn<Text>, request: Request, form: PasswordChange) -> Response {
  members.new_password(request, caller, form.password, form.new_password, accounts, (_, member) => {
    member.to_response()
  })
}

fn find_id(_: Staff<Text>, take _key: http.CallKey, name: Str) -> Text? { named(name)?.id }

// An account is never removed, since engagements record what its auditor did.
fn disable(admin: Staff<Text>, edit tx: Tx, id: Text?) {
  members.disable(edit tx, error.found(id), members.as_staff(admin), accounts)
}
