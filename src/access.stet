// Who may see what. Staff see every customer, and a customer's people see only that customer.
import error
import server/api_keys
import server/http { SignedIn }
import server/members
import server/private_rows { Private, Reader }
import ./state { Customer, State, technician_role }

// Who is asking. The fields are private, so that handlers can't decide for themselves.
pub check Viewer { is_staff: Bool, customer: Text? }

pub fn viewer_for(state: State, caller: SignedIn<Text>) -> Viewer {
  claim result.is_staff == (caller.role >= technician_role)
  claim result.customer == state.memberships.get(caller.id)

  Viewer { is_staff: caller.role >= technician_role, customer: state.memberships.get(caller.id) }
}

pub fn Viewer.sees(self, customer_id: Str) -> Bool {
  claim result == (@is_staff or @customer == customer_id)

  @is_staff or (@customer is some(own) and own == customer_id)
}

// The viewer sees this equipment's customer, which is the one that's asked for if any is.
pub spec fn Viewer.lists(self, state: State, customer_id: Text?, id: Text) -> Bool {
  owner = state.equipment.row(id)?.owner else return false
  @sees(owner) and (customer_id is none or customer_id == owner)
}

// The equipment of one customer, or else of all whom the viewer sees. Any other customer gets 404,
// as if they didn't exist.
pub fn Viewer.equipment_ids(self, state: State, customer_id: Text?) -> List<Text> {
  claim if succeeds {
    every id: Text { result.has(id) == @lists(state, customer_id, id) }
  }

  if @is_staff and customer_id is none { return state.equipment.all().keys() }
  wanted = error.found(customer_id else @customer)
  if not (@sees(wanted) and state.customers.has(wanted)) { fail error.not_found() }
  state.equipment.all_with_key(it => it.customer, wanted).keys()
}

// Returns none if the row belongs to a customer whom the viewer doesn't see.
pub fn Viewer.read<T: Copy + Owned>(self, stored: Private<T>) -> T? {
  claim (result is not none) == (@is_staff or @customer == stored.owner)

  if not @sees(stored.owner) { return none }
  stored.read(private_rows.read_as(stored.owner))
}

// An agent, which works on the rows of its key's customer.
pub check Agent { reader: Reader }

pub fn agent_for(accounts: members.Members, caller: SignedIn<Text>) -> Agent {
  claim if succeeds { api_keys.team_of(accounts, caller) == result.reader.owner }

  customer = api_keys.team_of(accounts, caller) else fail error.forbidden()
  Agent { reader: private_rows.read_as(customer) }
}

pub fn Agent.customer(self) -> Str { @reader.owner }

pub spec fn Agent.try_read<T: Copy + Owned>(self, stored: Private<T>?) -> T? {
  stored?.read(@reader)
}

pub fn Agent.read<T: Copy + Owned>(self, stored: Private<T>?) -> T {
  claim stored?.owner == @reader.owner

  stored?.read(@reader) else panic("an agent's ids come from its own customer's rows")
}
