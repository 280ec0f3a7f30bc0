// The routes for months.
import time { YearMonth }
import server/http { Request, Response, SignedIn }
import server/verbs { Verbs }
import ./reports
import ./state { database }

pub fn add_routes(edit router: http.Router<Text>) {
  router.read("GET /months/:month/report", show_report)
}

fn show_report(_: SignedIn<Text>, request: Request, month: YearMonth) -> Response {
  http.json(200, database.read(request, state => reports.text(state, month)))
}
