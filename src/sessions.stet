// Who is on the other end of a connection.
import net
import server/auth_throttle
import server/config
import ./names { Name }
import ./protocol { SignIn }
import ./rejection { Rejection }
import ./state { State }
import ./tokens { TokenHash }

pub type Session = staff | kiosk(KioskPass)

// What a kiosk showed when it signed in. Staff can take its token away while it's connected, so the
// name is only given out by `verify`.
pub type KioskPass { name: Name, token: TokenHash }

pub fn KioskPass.new(name: Name, token: Str) -> KioskPass {
  KioskPass { name, token: tokens.hash(token) }
}

pub fn KioskPass.verify(self, state: State) -> Name {
  claim succeeds == (state.kiosks.row(@name) is some(kiosk) and kiosk.token.bytes == @token.bytes)
  claim if succeeds { result == @name } else { fails Rejection.denied }

  kiosk = state.kiosks.get(@name) else fail Rejection.denied
  if not kiosk.token.matches(@token) { fail Rejection.denied }
  @name
}

pub fn sign_in(
  state: State,
  staff_tokens: config.Tokens,
  socket: net.Conn,
  request: SignIn,
) -> Session {
  match request {
    :staff(token) => match auth_throttle.verify_token_text(socket, token, staff_tokens) {
      :valid(_) => :staff
      :invalid => fail Rejection.denied
      :try_later => fail Rejection.overloaded
    }
    // A kiosk's token is 16 random bytes, so guesses at it need no throttle.
    :kiosk(name, token) => {
      pass = KioskPass(name, token)
      _ = pass.verify(state)
      :kiosk(pass)
    }
  }
}
