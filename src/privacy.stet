// Proves that what a user or a file server reads doesn't depend on what's hidden from them, by
// making the same reply from two States. Nothing calls this code.
import error
import ./reports
import ./state { State }
import ./users

type Outcome<T> = shown(T) | refused(error.Error)

fn outcome<T>(reply: fn() -> T fails error.Error) -> Outcome<T> {
  :shown(reply() catch refusal { return :refused(refusal) })
}

// Other users' plans, limits, usage, deadlines and addresses make no difference to a user's view. A
// proof can't compare walks of two tables, so the figures are left to `UserView.is_right` and the
// tests.
pub fn other_users_are_hidden(one: State, another: State, user: Str, now: Moment) -> ProofOnly<Bool>
    fails nothing {
  proved require one.quotas.row(user) == another.quotas.row(user)
  proved require one.accounts.row(user) == another.accounts.row(user)
  proved require one.enrollments.row(user) == another.enrollments.row(user)
  proved require identical(one.figures, another.figures)
  claim result

  first = outcome(() => users.view(one, user, now))
  second = outcome(() => users.view(another, user, now))
  proof_only(identical(first, second))
}

// The decisions that a file server lists depend on the quotas alone, and so on nobody's address.
pub fn addresses_are_hidden(one: State, another: State, now: Moment) -> ProofOnly<Bool>
    fails nothing {
  proved require identical(one.quotas, another.quotas)
  claim result

  first = outcome(() => reports.all_decisions(one, now))
  second = outcome(() => reports.all_decisions(another, now))
  proof_only(identical(first, second))
}
