// A route ignores the parts of a query that it doesn't know, so one that was given `as_of` would
// pass today's figures off as the past's. This refuses that for every route, including a new one.
import error
import url
import server/http { Arrived, Order, OrderSteps, Request, Response }

// The only route that reads the past.
const records_pattern = "/pipes/:id/records"

pub data OnlyForRecords {}

pub OnlyForRecords is Order<Text> {
  fn answer(self, edit arrived: Arrived<Text>, steps: OrderSteps<Text>) -> Response {
    arrived.require_path()
    route = arrived.require_route()
    reads_today =
      route.needs_caller and not route.writes and arrived.pattern(route) != records_pattern
    if reads_today and is_sent(arrived.request()) {
      arrived.require_caller()
      fail error.with_field(error.bad_request("is only for a pipe's records"), "as_of")
    }

    arrived.run(steps, route)
  }
}

fn is_sent(request: Request) -> Bool {
  request.target().cut('?').1 is some(query) and url.find_param(query, "as_of") is not none
}
