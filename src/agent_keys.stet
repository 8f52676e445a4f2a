// The keys that agents sign in with. Each belongs to one customer, and can only post readings.
import error
import json { Json }
import server/account
import server/api_keys
import server/http { Request, Response, Staff }
import server/members
import server/verbs { Verbs }
import ./paging { Page }
import ./state { database }

const keys_per_customer = 1000

pub fn add_routes(edit router: http.Router<Text>) {
  router.read("GET /customers/:id/keys", list)
  router.write("DELETE /customers/:id/keys/:key_id", revoke)
  router.with(members.slow, group => group.write("POST /customers/:id/keys", create))
}

data NewKey is Json { label: Text, password: account.Password? }

// A key outlasts the session that makes it, so an old session has to send its password too.
fn create(staff: Staff<Text>, request: Request, id: Str, new: NewKey) -> Response {
  api_keys.create(
    request,
    http.caller_of_staff(staff),
    new.password,
    new.label,
    database,
    password_grace: 10m,
    (state, _, key) => {
      _ = error.found(state.customers.get(id))
      http.json_of(201, key)
    },
    rights: :team(id),
    max_keys: keys_per_customer,
  )
}

fn list(_: Staff<Text>, id: Str) -> Page<api_keys.Key> {
  _ = error.found(database.state().customers.get(id))
  Page { items: api_keys.list(database.members(), :team(id)), next: none }
}

fn revoke(staff: Staff<Text>, request: Request, id: Str, key_id: Str) -> Response {
  database.write(request, staff, (_, tx) => {
    api_keys.revoke(edit tx, :team(id), key_id)
    http.empty(204)
  })
}
