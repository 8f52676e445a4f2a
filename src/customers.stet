// The provider's customers, which staff manage.
import json { Json }
import server/http { Created, Reply, Request, Response, SignedIn, Staff }
import server/verbs { Verbs }
import ./access
import ./paging { Page, PageQuery }
import ./state { Customer, database, Name }

pub fn add_routes(edit router: http.Router<Text>) {
  router.write("POST /customers", create)
  router.read("GET /customers", list)
}

data NewCustomer is Json { name: Name }
data CustomerView is Json { id: Text, name: Text }

fn create(staff: Staff<Text>, request: Request, new: NewCustomer) -> Response {
  database.write(request, staff, (state, tx) => {
    id = tx.new_id()
    state.customers.insert(id, Customer { name: new.name })
    Created(CustomerView { id, name: new.name }).respond()
  })
}

fn list(caller: SignedIn<Text>, request: Request, wanted: PageQuery) -> Page<CustomerView> {
  database.read(request, state => {
    viewer = access.viewer_for(state, caller)
    page = state.customers.all().page(wanted.from, wanted.limit, (id, customer) => {
      if viewer.sees(id) { CustomerView { id, name: customer.name } } else { none }
    })

    Page { items: page.items, next: page.next }
  })
}
