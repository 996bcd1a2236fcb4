// Each account has one role, which is saved as its rank. A role may do all that lower ones may.

// The gap in the ranks is for later roles, since a saved rank can't change its meaning.
pub table Role | rank: Int | title: Str | duties: Str {
  member       | 0         | "Member"   | "Reads everything, and can be named as an author."
  reviewer     | 1         | "Reviewer" | "Also grades the results that they didn't coauthor."
  editor       | 2         | "Editor"   | "Also enters quantities, criteria, sources and results, and invites members."
  admin        | 5         | "Admin"    | "Also gives roles and disables accounts, even another admin's."
}

pub fn with_rank(rank: Int) -> Role {
  Role.all.filter(role => role.rank <= rank).max_by(role => role.rank) else :member
}
