// Who may do what. There's one fleet, so whoever is signed in may read all of it.

// Members with this role are the fleet office. The others are planners.
pub const office_role = 1

pub fn is_office(role: Int) -> Bool { role >= office_role }
