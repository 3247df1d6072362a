// Words the database's refusals for the caller, who would otherwise only read "it already exists".
import error
import server/http

fn explain(constraint: Str) -> error.Error? {
  match constraint {
    "apartment_building_id_label_key" =>
      error.conflict("The building has an apartment with that label.", code: "label_taken")
    "tenancies_never_overlap" =>
      error.conflict("The apartment is let on some of those days.", code: "tenancy_overlaps")
    "one_bill_a_year" =>
      error.conflict("The building has a bill that ends in that year.", code: "year_billed")
    "bills_never_overlap" =>
      error.conflict("The building has a bill for some of those days.", code: "bill_overlaps")
    "issued_once" => error.conflict("The bill has a statement in force.", code: "already_issued")
    "readings_are_frozen" =>
      error.conflict("That year's statement has been issued.", code: "already_issued")
    "readings_never_fall" => error.conflict(
      "An apartment's readings for a year can't fall.",
      code: "readings_out_of_order",
    )
    else => none
  }
}

pub fn respond(request: http.Request, failure: error.Error) -> http.Response {
  if failure.cause is :duplicate(constraint) | :constraint(constraint)
      and explain(constraint) is some(explained) {
    return http.json_errors(request, explained)
  }

  http.json_errors(request, failure)
}
