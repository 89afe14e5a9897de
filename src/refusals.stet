// Words the refusal of a table or a derating, and turns it into a response.
import error
import json
import server/http
import ./throttle { Fault, Misfit, Problem }
import ./names { Name }

table explain(problem: Problem) -> Literal {
  :repeated_step     => `There is more than one step named {step}.`
  :unknown_step      => `The base table has no step named {step}.`
  :release_too_close => `Step {step} would release less than the margin below its trip.`
  :trip_out_of_order => `Trips would not strictly increase between steps {step} and {neighbor}.`
  :ceiling_rises     => `The ceiling would rise with temperature between steps {step} and {neighbor}.`
}

// The 422 for a table that breaks a rule.
pub fn of_fault(fault: Fault) -> error.Error {
  refusal = error.new(422, code: "{fault.problem}")
  error.with_sentence(refusal, explain(fault.problem), names_in(fault))
}

// The 409 for a base table that some overrides don't fit. It describes the first whose site the
// caller manages.
pub fn of_misfits(misfits: [Misfit], managed: Set<Name>) -> error.Error {
  visible = misfits.filter(misfit => managed.has(misfit.site))
  of_misfit(visible.first() else return of_hidden_misfit())
}

// The 409 reads the same whichever other sites are in the way, and whatever is wrong at each. This
// doesn't hide that the table was refused, which tells an owner a lot (see README.md).
pub proof fn hidden_misfits_change_no_refusal(one: [Misfit], other: [Misfit], managed: Set<Name>) {
  require one.filter(misfit => managed.has(misfit.site))
    == other.filter(misfit => managed.has(misfit.site))

  claim identical(of_misfits(one, managed), of_misfits(other, managed))
}

fn of_misfit(misfit: Misfit) -> error.Error {
  error.with_sentence(
    error.conflict(code: "breaks_override"),
    `The override at {site} would no longer fit, at step {step}: {problem}.`,
    names_in(misfit.fault) + [("site", misfit.site), ("problem", misfit.fault.problem.name)],
  )
}

fn of_hidden_misfit() -> error.Error {
  error.conflict(
    "An override at a site that you don't manage would no longer fit. The admin can see which.",
    code: "breaks_override",
  )
}

// The 422 for a derating that names a model which isn't registered.
pub fn of_unknown_model(model: Name) -> error.Error {
  refusal = error.new(422, code: "unknown_model")
  error.with_sentence(refusal, `There is no model named {model}.`, [("model", model)])
}

fn names_in(fault: Fault) -> List<(Text, Text)> {
  var names: List<(Text, Text)> = [("step", fault.step)]
  if fault.neighbor is some(neighbor) { names.push(("neighbor", neighbor)) }
  names
}

// Like the library's `json_errors`, but each name in a refusal also gets a field of its own.
pub fn respond(request: http.Request, failure: error.Error) -> http.Response {
  (sentence, names) = failure.sentence() else return http.json_errors(request, failure)
  var message = copy sentence, body = json.object().put("code", failure.code)
  for (placeholder, name) in names {
    message = message.replace("\{{placeholder}}", json.quote(name))
    body = body.put(placeholder, name)
  }

  http.json(failure.status, body.put("error", message).finish())
}
