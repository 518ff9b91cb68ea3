// Who a client is, and what they may do.
import net
import server/auth_throttle
import server/config
import ./protocol { Action, Login, Request }
import ./refusal { Refusal }

pub data Tokens { coaches: config.Tokens, riders: config.Tokens }

pub type Caller = coach | rider(name: Text)

pub fn tokens_from_env() -> Tokens {
  coaches = config.tokens_from_env("COACH_TOKENS")
  riders = config.tokens_from_env("RIDER_TOKENS")
  if coaches.overlaps(riders) {
    fail config.exit_error(2, "a coach and a rider have the same token")
  }

  Tokens { coaches, riders }
}

pub fn sign_in(socket: net.Conn, login: Login, tokens: Tokens) -> Caller fails Refusal {
  // Only a coach's token makes a coach, and a rider is whoever owns the rider's token that was
  // sent.
  claim if succeeds {
    last auth_throttle.verify_token_text(_, checked, known) returned :valid(owner)
      and match result {
        :coach => login is :coach(token) and token == checked and identical(known, tokens.coaches)
        :rider(name) => login is :rider(token)
          and token == checked
          and identical(known, tokens.riders)
          and name == owner
      }
  }

  match login {
    :coach(token) => {
      _ = owner_of(socket, token, tokens.coaches)
      :coach
    }
    :rider(token) => :rider(owner_of(socket, token, tokens.riders))
  }
}

fn owner_of(socket: net.Conn, token: Str, tokens: config.Tokens) -> Text fails Refusal {
  match auth_throttle.verify_token_text(socket, token, tokens) {
    :valid(name) => name
    :invalid => fail Refusal.token
    :try_later => fail Refusal.busy
  }
}

// Returns why a request is refused before it reaches the records, or none if it may go on to them.
pub fn refusal_for(caller: Caller, request: Request) -> Refusal? {
  // Only a coach enrolls a rider, sets a cap or a plan, or corrects the records.
  spec is_for_coaches = request.action
    is :change(:enroll(_, _) | :set_cap(_) | :set_plan(_, _) | :amend(_, _) | :set_baseline(_))
  claim if result is none and is_for_coaches { caller is :coach }

  // A rider reaches nobody else's records.
  claim if result is none and caller is :rider(name) { name == request.rider }

  // A rider may do everything else with their own records.
  claim if caller is :rider(name) and name == request.rider { result is none or is_for_coaches }

  // A coach may do anything for any rider, except ask for their workout. And a coach's malformed
  // upload stops here, so it's never counted.
  claim if caller is :coach {
    (result is none) == (request.action is not :change(:next(_) | :malformed_upload(_)))
  }

  is_own = caller is :rider(name) and name == request.rider

  // A malformed line is `bad` whoever sends it, and the parser refuses all the others. An upload
  // goes on only if it's the rider's own, so that its number is counted before it's refused.
  if request.action is :change(:malformed_upload(_)) and not is_own { return :bad }

  is_allowed = match roles_for(request.action) {
    :coaches => caller is :coach
    :the_rider => is_own
    :both => caller is :coach or is_own
  }

  if is_allowed { none } else { :denied }
}

type Roles = coaches | the_rider | both

table roles_for(action: Action) -> Roles {
  :change(:enroll(_, _))        => :coaches
  :change(:set_cap(_))          => :coaches
  :change(:set_plan(_, _))      => :coaches
  :change(:amend(_, _))         => :coaches
  :change(:set_baseline(_))     => :coaches
  :change(:record(_, _))        => :both
  :change(:malformed_upload(_)) => :both
  :change(:skip(_))             => :both
  :change(:recount(_))          => :both
  :change(:next(_))             => :the_rider
  :ask(_)                       => :both
}
