// Requests that are sent again with the same Idempotency-Key.
import error
import server/http { Request, Response, SignedIn }
import ./state { database }

// For a handler that refuses a request before it gets to its write. A retry has to get the first
// reply, even if it would now be refused, and only a write can tell that it's a retry.
pub fn refuse_unless_retry(
  caller: SignedIn<Text>,
  request: Request,
  refusal: error.Error,
) -> Response {
  database.write(request, caller, (_, _) => fail refusal)
}
