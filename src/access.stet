// Who may see what. Staff see every customer, and a customer's people see only that customer.
import server/http { SignedIn }
import ./state { Customer, State, technician_role }

// Who is asking. The fields are private, so that handlers can't decide for themselves.
pub check Viewer { is_staff: Bool, customer: Text? }

pub fn viewer_for(state: State, caller: SignedIn<Text>) -> Viewer {
  claim result.is_staff == (caller.role >= technician_role)
  claim result.customer == state.memberships.get(caller.id)

  Viewer { is_staff: caller.role >= technician_role, customer: state.memberships.get(caller.id) }
}

pub fn Viewer.sees(self, customer_id: Str) -> Bool {
  @is_staff or (@customer is some(own) and own == customer_id)
}
