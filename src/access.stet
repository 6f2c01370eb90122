// Who may see and do what. An export that takes `Staff` is for administrators, and every other test
// of who the user is belongs here.
import ./roles { Role }

pub fn is_admin(rank: Int) -> Bool { rank >= Role.admin.rank() }
