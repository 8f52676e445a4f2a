// The provider's customers, which staff manage.
import json { Json }
import server/http { Created, Reply, Request, Response, Staff }
import server/verbs { Verbs }
import ./state { Customer, database, Name }

pub fn add_routes(edit router: http.Router<Text>) { router.write("POST /customers", create) }

data NewCustomer is Json { name: Name }
data CustomerView is Json { id: Text, name: Text }

fn create(staff: Staff<Text>, request: Request, new: NewCustomer) -> Response {
  database.write(request, staff, (state, tx) => {
    id = tx.new_id()
    state.customers.insert(id, Customer { name: new.name })
    Created(CustomerView { id, name: new.name }).respond()
  })
}
