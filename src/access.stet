// Who may do what. Anyone may join as a researcher, whose role is 0.

// Curators upload and withdraw articles.
pub const curator_role = 1

// The admin is a curator too.
pub const admin_role = 2
