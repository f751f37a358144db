// Who may do what. A role includes those below it.

// Anyone may join as a researcher.
pub const researcher_role = 0

// Curators upload and withdraw articles.
pub const curator_role = 1

// The admin appoints curators.
pub const admin_role = 2
