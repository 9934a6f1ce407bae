// The changes to users' accounts, and the record of removed admins.
part of state

pub fn State.user_of(self, member_id: Str) -> Text? {
  (user, _) = try @accounts.find(it => it.member, member_id)
  user
}

pub fn State.add_account(edit self, user: Str, member_id: Str) {
  @accounts.insert(user, Account { member: member_id })
}

// The user has to have an account.
pub fn State.set_address(edit self, user: Str, address: Text?) {
  if not @accounts.update(user, account => { account.address = address }) {
    panic("the user has an account")
  }
}

pub fn State.is_removed_admin(self, name: Str) -> Bool {
  @removed_admins.has(unicode.name_key(name))
}

pub fn State.note_removed_admin(edit self, name: Str, now: Moment) {
  @removed_admins.put(unicode.name_key(name), RemovedAdmin { removed_at: now })
}
