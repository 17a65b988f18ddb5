// Makes each group once, however many accounts need it, and numbers it for alike.stet.
part of groups

// `members` has all that a customer can depend on. `made` has the groups that have been asked for
// so far, by name and notice period, and a group's number is its position there.
internal type Catalog {
  internal readonly members: Map<Text, Members>,
  made: Map<(Text, Int), Frozen<Group>>,
}
  claim every at, group in @made.values() { group.number == at }
  claim every key, group in @made {
    identical(@members.get(key.0), some(group.members)) and group.min_notice == key.1
  }

internal fn Catalog.new(take members: Map<Text, Members>) -> Catalog {
  claim identical(result.members, old members)

  Catalog { members, made: Map() }
}

// It made them all, so any two that have the same number are the same group.
internal spec fn Catalog.has_made(self, groups: [Frozen<Group>]) -> Bool {
  every group in groups { identical(@made.values().get(group.number), some(group)) }
}

// It's `before`, perhaps with more groups.
internal spec fn Catalog.extends(self, before: Catalog) -> Bool {
  identical(@members, before.members)
    and @made.size >= before.made.size
    and every at, group in before.made.values() { identical(@made.values()[at], group) }
}

// `name` is a Text, since a Str would be copied into the key at each call.
internal fn Catalog.group(edit self, name: Text, min_notice: SecondCount) -> Frozen<Group> {
  proved require @members.get(name) is some(own)
    and every member in own { member.notice_periods.has(min_notice) }
  claim identical(@members.get(name), some(result.members)) and result.min_notice == min_notice
  claim @extends(old self) and @has_made([result])

  number = @made.size
  @made.get_or_insert_by(
    (name, min_notice),
    () => Frozen.of(Group(@members[name], min_notice, number)),
  )
}
