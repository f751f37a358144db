// Who may do what. A role includes those below it.
import server/members { Member, Members }

// Anyone may join as a researcher.
pub const researcher_role = 0

// Curators upload and withdraw articles.
pub const curator_role = 1

// The admin appoints curators.
pub const admin_role = 2

// The curators and admins. Anyone may join, so this doesn't copy all the members at once.
pub fn staff(all: Members) -> List<Member> {
  var found = List<Member>(), after = ""
  loop {
    page = all.list(after, limit: 1_000)
    found.append(page.items.filter(member => member.role > researcher_role))
    after = page.next else return found
  }
}
