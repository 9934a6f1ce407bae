// The routes by which a user says where their warnings go.
import error
import json { Json }
import smtp
import server/email_codes
import server/http { Request, Response, SignedIn }
import server/jobs
import server/rate
import server/saved_state { Tx }
import server/verbs { Verbs }
import ./mailer { Letter, Mailer }
import ./state { database, max_users, State }
import ./users

pub fn add_routes(edit router: http.Router<Text>, mailer: Mailer) {
  from mailer

  router.write("POST /me/address/code", request_code)
  router.write("PUT /me/address", confirm)
  router.write("DELETE /me/address", remove)
  router.background(() => {
    email_codes.send_codes(database, (address, code) => send_code(mailer, address, code))
  })
}

// This is the only mail that an unconfirmed address gets.
fn send_code(mailer: Mailer, address: smtp.Address, code: Str) {
  claim before Mailer.send(_, letter, _) { letter.to == address and letter.text == code_text(code) }

  subject = "Confirm your address for disk quota warnings"
  letter = Letter { kind: :code, to: address, subject, text: code_text(code) }
  jobs.require_sent(mailer.send(letter))
}

fn code_text(code: Str) -> Text {
  """
    To get disk quota warnings at this address, confirm it within an hour with this code:

    {code}

    If you didn't ask for this, ignore it, and don't give the code to anyone.
    """
}

type Email = Text where smtp.Address.parse_international(it) is not none, "must be an email address"

data WantedAddress is Json { email: Email }

// The library's limit on each address isn't enough, since one mailbox has many spellings.
const codes_per_user = rate.Rate { name: "codes per user", n: 10, per: 1h }

// A whole lab may be behind one IP address, so the library's limit on that has room for everyone.
const hourly_codes_per_ip = max_users * codes_per_user.n

fn request_code(caller: SignedIn<Text>, request: Request, wanted: WantedAddress) -> Response {
  user = error.found(database.state().user_of(caller.id))
  rate.enforce(codes_per_user, user)
  email_codes.request(request, wanted.email, database, max_hourly_per_ip: hourly_codes_per_ip)
  http.empty(202)
}

data Confirmation is Json { email: Email, code: Text }

// The reply shows the user's standing, since a warning that they've missed isn't sent now.
fn confirm(caller: SignedIn<Text>, request: Request, sent: Confirmation) -> Response {
  database.write(request, caller, (state, tx) => {
    // However it's written, an address that this change saves has had its code accepted.
    claim every name: Text {
      if succeeds and state.accounts.row(name)?.address is some(saved) {
        (old state).accounts.row(name)?.address == some(saved)
          or email_codes.use_up(_, saved, sent.code, _) returned _
      }
    }

    claim every users.view(_, _, at) returned _ { at == tx.now }

    user = error.found(state.user_of(tx.user_id))
    confirm_address(edit state, edit tx, user, sent)
    http.json_of(200, users.view(state, user, tx.now))
  })
}

fn confirm_address(edit state: State, edit tx: Tx, user: Str, sent: Confirmation) {
  claim before State.set_address(_, owner, saved) {
    owner == user
      and saved is some(vouched)
      and email_codes.use_up(_, vouched, sent.code, _) returned _
  }

  // The code went to the address in lower case, so that's the spelling which it vouches for.
  address = sent.email.lower_ascii()
  email_codes.use_up(edit tx, address, sent.code, database)
  state.set_address(user, address)
}

fn remove(caller: SignedIn<Text>, request: Request) -> Response {
  claim before State.set_address(_, _, saved) { saved is none }

  database.write(request, caller, (state, tx) => {
    state.set_address(error.found(state.user_of(tx.user_id)), none)
    http.empty(204)
  })
}
