// What a pattern says about each of its parts, apart from their values and links.

pub table Mark | is_required: Bool | repeats: Bool {
  one          | true              | false
  optional     | false             | false
  repeated     | true              | true
  any_number   | false             | true
}

// A group counts as a part here, whose children are its members.
pub data Role { mark: Mark = :one, is_group: Bool = false }

pub spec fn Role.is_in_core(self) -> Bool { @mark.is_required and not @is_group }
