// ETags for base tables, overrides and deratings. A tag is a hash of what a read shows, so it
// follows those contents alone, is the same at every copy, and tells a caller nothing more.
import codec
import error
import json { Json }
import sha256
import server/http { Request, Response, Version }

// The reply to a read.
pub fn show<T: Json>(thing: T) -> Response {
  body = json.encode(thing)
  http.json(200, body).header("etag", version_of(body).etag())
}

// Fails with 412 if the request has an If-Match that the thing doesn't meet. `current` is called
// only if there is one, and returns what a read would show, or none if the thing doesn't exist. It
// has to read in the change's own transaction, which then can't commit over another change.
pub fn require_match<T: Json>(request: Request, current: fn() -> T? fails error.Error) {
  if request.header("if-match") is none { return }
  version = current().map(thing => version_of(json.encode(thing)))
  if request.check_preconditions(version) is not :full {
    fail error.new(412, "That has changed since you read it.", code: "precondition_failed")
  }
}

fn version_of(body: Str) -> Version { Version { tag: codec.hex(sha256.sha256(body)[..16]) } }
