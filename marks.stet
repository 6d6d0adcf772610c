// What a pattern says about each of its parts, apart from their values and links.

import ./shape { Shape }

pub table Mark | is_required: Bool | repeats: Bool {
  one          | true              | false
  optional     | false             | false
  repeated     | true              | true
  any_number   | false             | true
}

// A group counts as a part here, whose children are its members.
pub data Role { mark: Mark = :one, is_group: Bool = false }

pub spec fn Role.is_in_core(self) -> Bool { @mark.is_required and not @is_group }

// Whether the root is a part with no mark, and each group has a required member.
pub spec fn are_allowed(roles: [Role], pattern: Shape) -> Bool {
  roles.size == pattern.size()
    and roles[0].mark == :one
    and not roles[0].is_group
    and every part, role in roles {
      if role.is_group { has_required_member(roles, pattern, part) }
    }
}

pub spec fn has_required_member(roles: [Role], pattern: Shape, group: Int) -> Bool {
  any member in 0..roles.size {
    pattern.is_child(member, group) and roles[member].mark.is_required
  }
}
