// People's accounts. Nobody signs up by themselves: the admin adds technicians, and any of the
// staff add a customer's people.
import error
import json { Json }
import server/account
import server/http { Anyone, Created, NoLimit, Reply, Request, Response, SignedIn, Staff }
import server/members
import server/verbs { HasRole, Verbs }
import ./paging { Page, PageQuery }
import ./state { admin_role, database, State, technician_role }

pub fn add_routes(edit router: http.Router<Text>) {
  router.write("POST /logout", log_out)
  router.read("GET /users", list)
  router.write("DELETE /users/:id", remove)

  // These hash a password, so they get a longer time limit.
  router.with(members.slow, group => {
    group.write("POST /login", log_in)
    group.write("POST /password", change_password)
    group.write("POST /technicians", add_technician)
    group.write("POST /customers/:id/users", add_customer_user)
  })
}

// server/members limits the rate of logins itself.
fn log_in(_: Anyone<NoLimit>, request: Request) -> Response {
  members.log_in_by_name(request, database)
}

fn log_out(caller: SignedIn<Text>, request: Request) -> Response {
  members.log_out(request, caller, database)
}

data PasswordChange is Json { password: account.Password, new_password: account.Password }

fn change_password(caller: SignedIn<Text>, request: Request, change: PasswordChange) -> Response {
  members.new_password(
    request,
    caller,
    change.password,
    change.new_password,
    database,
    (_, member) => member.to_response(),
  )
}

type Role = admin | technician | customer
data UserView is Json { id: Text, name: Text, role: Role, customer: Text? }

fn view(state: State, member: members.Member) -> UserView {
  role: Role = if member.role >= admin_role {
    :admin
  } else if member.role >= technician_role {
    :technician
  } else {
    :customer
  }

  UserView { id: member.id, name: member.name, role, customer: state.memberships.get(member.id) }
}

fn list(_: Staff<Text>, wanted: PageQuery) -> Page<UserView> {
  page = database.members().list(wanted.from, wanted.limit)
  state = database.state()
  Page { items: page.items.map(member => view(state, member)), next: page.next }
}

data NewUser is Json { name: Text, password: Text }

fn add_technician(staff: Staff<Text>, request: Request, new: NewUser) -> Response {
  if staff.role < admin_role { fail error.forbidden() }
  hash = members.hash_password(new.password, database)
  database.write(request, staff, (_, tx) => {
    member = members.add_account(edit tx, new.name, hash, database)
    members.set_role(edit tx, member.id, technician_role, members.as_staff(staff), database)
    Created(UserView { id: member.id, name: member.name, role: :technician, customer: none })
      .respond()
  })
}

fn add_customer_user(staff: Staff<Text>, request: Request, id: Str, new: NewUser) -> Response {
  hash = members.hash_password(new.password, database)
  database.write(request, staff, (state, tx) => {
    _ = error.found(state.customers.get(id))
    member = members.add_account(edit tx, new.name, hash, database)
    state.memberships.insert(member.id, id)
    Created(view(state, member.to_member())).respond()
  })
}

// Staff can remove only those whom they outrank.
fn remove(staff: Staff<Text>, request: Request, id: Str) -> Response {
  database.write(request, staff, (state, tx) => {
    members.remove_account(edit tx, id, members.as_staff(staff), database)
    state.memberships.remove(id)
    http.empty(204)
  })
}
