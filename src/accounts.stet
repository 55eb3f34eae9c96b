// Signing up, logging in, changing a password, and the roles that an admin gives out.
import error
import json { Json }
import unicode
import server/account { Password }
import server/http { Anyone, NoLimit, Request, Response, Staff }
import server/members
import server/verbs { Verbs }
import ./access
import ./paging { Listing, Paging }
import ./queries { NoQuery, Takes }
import ./state { database, Role }

pub fn add_routes(edit router: http.Router<Text>) {
  router.write("POST /logout", log_out)
  router.read("GET /members", list)
  router.write("PUT /members/:name/roles", set_roles)

  // These hash a password, so they get a longer time limit.
  router.with(members.slow, group => {
    group.write("POST /join", join)
    group.write("POST /login", log_in)
    group.write("POST /password", replace_password)
  })
}

// server/members limits the rate of these two itself.
fn join(_: NoQuery<Anyone<NoLimit>>, request: Request) -> Response {
  members.sign_up_by_name(request, database)
}

fn log_in(_: NoQuery<Anyone<NoLimit>>, request: Request) -> Response {
  members.log_in_by_name(request, database)
}

fn log_out(writer: NoQuery, request: Request) -> Response {
  members.log_out(request, writer.caller, database)
}

// These are Text, since a Password can't be compared.
data PasswordChange is Json { old_password: Text, new_password: Text }

// The library ends all of the caller's sessions, and adds a new one's `token` to the reply.
fn replace_password(writer: NoQuery, request: Request, change: PasswordChange) -> Response {
  (current, wanted) = (Password(change.old_password), Password(change.new_password))
  members.new_password(request, writer.caller, current, wanted, database, (_, member) => {
    change.check(member.name)
    http.json(200, `{}`)
  })
}

// Refuses what the library would let through. It only compares a password with the member's name
// when they join, and would accept the old password as the new one, which would then still work.
fn PasswordChange.check(self, name: Str) {
  if unicode.name_key(@new_password) == unicode.name_key(name) {
    fail error.bad_request(
      "the password can't be the name that you sign in with",
      code: "bad_password",
    )
  }

  if unicode.nfc(@new_password) == unicode.nfc(@old_password) {
    fail error.bad_request("the new password can't be the old one", code: "bad_password")
  }
}

data MemberView is Json { name: Text, roles: List<Role> }

// In the order that they joined, so those who are waiting for a role are near the end.
fn list(_: Staff<Text>, _: Takes<Paging>, paging: Paging) -> Listing<MemberView> {
  (state, page) = (database.state(), database.members().list(paging.cursor, paging.limit))
  items = page.items.map(member => MemberView {
    name: member.name,
    roles: state.roles.get(member.id) else [],
  })

  Listing { items, next: page.next }
}

data Roles is Json { roles: List<Role> }

// Replaces all of a member's roles, so an empty list takes their access away.
fn set_roles(writer: NoQuery<Staff<Text>>, request: Request, name: Str, wanted: Roles) -> Response {
  roles = Role.all.filter(role => wanted.roles.has(role))
  database.write(request, writer.caller, (state, tx) => {
    access.require_admin(tx)

    // `by_name` would leave out anyone whose name is an email address, since none is confirmed
    // here. Nor is any other name, so it's for the admin to know whose account this is.
    member = tx.members.any_by_name(name) else fail error.not_found("there's no such member")
    state.roles.put(member.id, roles)

    // Otherwise they could still replay a write, and be shown what it answered.
    if roles.is_empty() { tx.withhold_stored_responses(member.id) }
    http.json_of(200, Roles { roles })
  })
}
