// Who a connection has logged in as.
import net
import settings
import server/auth
import server/auth_throttle
import server/config
import ./rejection { Rejection }

pub type Logins { feed_readers: config.Tokens, editors: config.Tokens }

pub fn Logins.from_env() -> Logins {
  feed_readers = config.tokens_from_env("FEED_TOKENS")
  editors = if settings.has("EDITOR_TOKENS") {
    config.tokens_from_env("EDITOR_TOKENS")
  } else {
    config.empty_tokens()
  }

  if editors.overlaps(feed_readers) {
    fail config.invalid("EDITOR_TOKENS", "it has a token that's in FEED_TOKENS too")
  }

  Logins { feed_readers, editors }
}

// Only this module can make one, and only from a token in EDITOR_TOKENS.
pub type Editor { pub readonly name: Text }

pub type Caller = stranger | feed_reader | editor(Editor)

// Both lists are searched in one attempt, so that an editor's token isn't counted as a wrong guess.
pub fn Logins.check(self, socket: net.Conn, token: Str) -> Caller {
  source = auth_throttle.from_conn(socket).unless_long_token_text(token)
  match auth_throttle.attempt(source, () => @owner_of(token)) {
    :valid(caller) => caller
    :invalid => fail Rejection.token
    :try_later => fail Rejection.throttled
  }
}

fn Logins.owner_of(self, token: Str) -> Caller? {
  if auth.verify_token_text(token, @feed_readers) is not none { return :feed_reader }
  :editor(Editor { name: (try auth.verify_token_text(token, @editors)).subject })
}
