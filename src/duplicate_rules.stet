// What's claimed of the duplicates, and why it holds. None of this is built.

part of duplicates

pub spec fn keeps_the_rules(
  found: Duplicates,
  names: [Name],
  min_score: F64,
  keep_apart: [(Text, Text)],
) -> Bool {
  opaque
  (every group in found.groups {
    is_well_formed(group, names) and are_allowed(group.members, names, min_score, keep_apart)
  })
    and share_no_name(found.groups)
    and every doubt in found.doubts { quotes_its_names(doubt, names) }
}

spec fn are_allowed(
  members: [Member],
  names: [Name],
  min_score: F64,
  keep_apart: [(Text, Text)],
) -> Bool {
  every a in members {
    every b in members {
      may_share_a_group(spelled(a.name), spelled(b.name), names, min_score, keep_apart)
    }
  }
}

// The names have one spelling. Or else they aren't kept apart, and the collection has two names
// with their spellings that are close.
spec fn may_share_a_group(
  a: [WordId],
  b: [WordId],
  names: [Name],
  min_score: F64,
  keep_apart: [(Text, Text)],
) -> Bool {
  opaque
  a == b
    or (not is_listed(keep_apart, a, b)
      and (has_close_pair(names, a, b, min_score) or has_close_pair(names, b, a, min_score)))
}

spec fn has_close_pair(names: [Name], a: [WordId], b: [WordId], min_score: F64) -> Bool {
  any x in names {
    any y in names {
      spelled(x.text) == a and spelled(y.text) == b and bonds.are_close(x, y, min_score)
    }
  }
}

spec fn share_no_name(groups: [Group]) -> Bool {
  every at, later in groups {
    every i in 0..at {
      every a in groups[i].members {
        every b in later.members { a.index != b.index }
      }
    }
  }
}

// The group has two or more of the names, in order. The main one is among them, and each is
// compared with it.
spec fn is_well_formed(group: Group, names: [Name]) -> Bool {
  members = group.members
  members.size >= 2
    and (every at in 1..members.size { members[at - 1].index < members[at].index })
    and (any member in members { identical(member, group.main) })
    and group.main.index < names.size
    and every member in members { is_member(member, names[group.main.index], names) }
}

spec fn is_member(member: Member, main: Name, names: [Name]) -> Bool {
  member.index < names.size
    and member.name == names[member.index].text
    and (not are_read_alike(names) or is_comparison(member.comparison, main, names[member.index]))
}

// Names with the same text are the same in every way. A Matcher claims that its names are.
pub spec fn are_read_alike(names: [Name]) -> Bool {
  every a in names {
    every b in names { a.text != b.text or identical(a, b) }
  }
}

spec fn quotes_its_names(doubt: Doubt, names: [Name]) -> Bool {
  (left, right) = (doubt.left_index, doubt.right_index)
  left <= right < names.size
    and doubt.left_name == names[left].text
    and doubt.right_name == names[right].text
    and is_comparison(doubt.comparison, names[left], names[right])
}

spec fn is_comparison(comparison: Comparison, left: Name, right: Name) -> Bool {
  identical(comparison, comparing.compare(left, right))
}

proof fn groups_are_allowed(
  group_of: [Size],
  found: [Bond],
  copies: [Copies],
  apart: Set<Pair>,
  names: [Name],
  min_score: F64,
  keep_apart: [(Text, Text)],
) {
  require group_of.size == copies.size and are_all_bonded(group_of, found)
  require spellings.stand_for_names(copies, names)
    and spellings.has_listed(apart, copies, keep_apart)
  require every bond in found {
    not apart.has(bond.spellings) and bonds.is_real(bond, copies, min_score)
  }

  claim allows_groups(group_of, copies, names, min_score, keep_apart)
}

spec fn allows_groups(
  group_of: [Size],
  copies: [Copies],
  names: [Name],
  min_score: F64,
  keep_apart: [(Text, Text)],
) -> Bool {
  group_of.size == copies.size and every a, x in copies {
    every b, y in copies {
      group_of[a] != group_of[b]
        or may_share_a_group(
          spelled(x.least.text),
          spelled(y.least.text),
          names,
          min_score,
          keep_apart,
        )
    }
  }
}

proof fn members_are_allowed(
  group: Group,
  id_of: [Size?],
  group_of: [Size],
  copies: [Copies],
  names: [Name],
  min_score: F64,
  keep_apart: [(Text, Text)],
) {
  require spellings.are_copies(copies, id_of, names)
    and allows_groups(group_of, copies, names, min_score, keep_apart)
  require is_one_group(group, id_of, group_of, names)
  claim are_allowed(group.members, names, min_score, keep_apart)
}

spec fn is_one_group(group: Group, id_of: [Size?], group_of: [Size], names: [Name]) -> Bool {
  every member in group.members {
    member.index < names.size
      and member.name == names[member.index].text
      and group_at(member.index, id_of, group_of) is some(own)
      and group_at(group.main.index, id_of, group_of) == own
  }
}

spec fn are_all_bonded(group_of: [Size], found: [Bond]) -> Bool {
  every a: Size {
    every b: Size {
      a >= group_of.size
        or b >= group_of.size
        or a == b
        or group_of[a] != group_of[b]
        or any bond in found { bond.spellings == Pair(a, b) and bond.likeness.is_complete() }
    }
  }
}

spec fn is_rising(indexes: [Size]) -> Bool {
  every at in 1..indexes.size { indexes[at - 1] < indexes[at] }
}

spec fn are_in_group(indexes: [Size], group: Size?, id_of: [Size?], group_of: [Size]) -> Bool {
  group is not none and every index in indexes { group_at(index, id_of, group_of) == group }
}

spec fn group_at(index: Size, id_of: [Size?], group_of: [Size]) -> Size? {
  if index < id_of.size and id_of[index] is some(id) and id < group_of.size {
    group_of[id]
  } else {
    none
  }
}
