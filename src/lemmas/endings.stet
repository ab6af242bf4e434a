// Lemmas that say why new endings never collide.
part of endings

proof fn joins_from_front(parts: [[u8]]) {
  require parts.size > 1
  decreases parts.size
  claim parts.join(".") == parts[0] + ['.'] + parts[1..].join(".")

  if parts.size > 2 { joins_from_front(parts[..parts.size - 1]) }
}

proof fn standard_form_begins(ending: [u8]) {
  require is_ending(ending)
  claim is_ending(standard_form(ending))
  claim first_part(standard_form(ending)) == usual_spelling(first_part(ending).lower_ascii())

  parts = ending.lower_ascii().parts('.').map(part => usual_spelling(part))
  prove ending.lower_ascii().parts('.') == [[]] + ending[1..].lower_ascii().parts('.')
  prove parts[1] == usual_spelling(first_part(ending).lower_ascii())
  joins_from_front(parts)
  if parts.size > 2 { joins_from_front(parts[1..]) }
}

proof fn same_key_same_branch(one: [u8], other: [u8]) {
  require is_ending(one), is_ending(other), folded(one) == folded(other)
  claim branch_key(one) == branch_key(other)

  names.key_begins_alike(one[1..])
  names.key_begins_alike(other[1..])  // So both first parts' keys come from that one key.
}

proof fn standard_form_keeps_branch(ending: [u8]) {
  require is_ending(ending)
  claim is_ending(standard_form(ending)) and branch_key(standard_form(ending)) == branch_key(ending)

  standard_form_begins(ending)
  part = first_part(ending).lower_ascii()
  names.lower_case_keeps_key(first_part(ending))
  if usual_spelling(part) != part { names.ascii_is_lowered(part) }
}

pub proof fn Endings.keeps_branch(self, part: Membership) {
  require is_ending(part.ending)
  claim is_ending(@ending_of(part)) and branch_key(@ending_of(part)) == branch_key(part.ending)

  standard_form_keeps_branch(part.ending)
  names.lower_case_keeps_key(part.ending)
  same_key_same_branch(part.ending, part.ending.bytes.lower_ascii())
}

// Two of a picture's files in one folder only get the same ending if they had the same one.
pub proof fn Endings.keeps_apart(self, memberships: [Membership?], a: Membership, b: Membership) {
  require @covers(memberships), memberships.has(a), memberships.has(b), a.picture == b.picture
  require is_ending(a.ending), is_ending(b.ending), folded(@ending_of(a)) == folded(@ending_of(b))
  claim folded(a.ending) == folded(b.ending)

  // They're in one branch, so either both are respelled, which `covers` rules out, or neither is.
  @keeps_branch(a)
  @keeps_branch(b)
  same_key_same_branch(@ending_of(a), @ending_of(b))
  names.lower_case_keeps_key(a.ending)
  names.lower_case_keeps_key(b.ending)
}
