// ETags for base tables, overrides and deratings. A tag is a hash of what a read shows, so it
// follows those contents alone, is the same at every copy, and tells a caller nothing more.
import codec
import error
import json { Json }
import sha256
import server/http { Request, Response, Version }

// The reply to a read.
pub fn show<T: Json>(thing: T) -> Response {
  body = json.encode(thing)
  http.json(200, body).header("etag", version_of(body).etag())
}

// Fails with 412 if the request has an If-Match that the thing doesn't meet. `current` is called
// only if there is one, and returns what a read would show, or none if the thing doesn't exist. It
// has to read in the change's own transaction, which then can't commit over another change.
pub fn require_match<T: Json>(request: Request, current: fn() -> T? fails error.Error) {
  if request.header("if-match") is none { return }
  version = current().map(thing => version_of(json.encode(thing)))
  if request.check_preconditions(version) is not :full {
    fail error.new(412, "That has changed since you read it.", code: "precondition_failed")
  }
}

// Like `require_match`, but deleting something that isn't there gets 404 and not 412. Nothing is
// read unless there's an If-Match, so the deletion still needs a 404 of its own.
pub fn require_match_to_delete<T: Json>(request: Request, current: fn() -> T? fails error.Error) {
  require_match(request, () => error.found(current()))
}

fn version_of(body: Str) -> Version { Version { tag: codec.hex(sha256.sha256(body)[..16]) } }
