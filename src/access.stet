// Who may see and do what. Queries and mutations get their rows from these functions, and don't
// test the user themselves. An export that's only for design leads takes a `Staff` caller.
import server/backend { User }
import ./roles { Role }

pub fn is_lead(user: User) -> Bool { user.role >= Role.lead.rank() }
pub fn is_admin(user: User) -> Bool { user.role >= Role.admin.rank() }
