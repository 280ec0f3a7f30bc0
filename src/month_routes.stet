// The routes for months.
import codec
import error
import json { Json }
import sha256
import time { YearMonth }
import server/http { Created, Reply, Request, Response, SignedIn, Staff }
import server/verbs { Verbs }
import ./books
import ./reports
import ./state { database, Lock }

pub fn add_routes(edit router: http.Router<Text>) {
  router.read("GET /months", list)
  router.read("GET /months/:month/report", show_report)
  router.write("POST /months/:month/lock", lock_month)
}

data LockView is Json { month: YearMonth, by: Text, at: Moment }

fn view(month: YearMonth, lock: Lock) -> LockView { LockView { month, by: lock.by, at: lock.at } }

data Months { locked: List<LockView>, next_to_lock: YearMonth? }
Months is Json { writes_null = true }

fn list(_: SignedIn<Text>, request: Request) -> Months {
  database.read(request, state => Months {
    locked: state.locks.all().map(row => view(row.key(), row.value())),
    next_to_lock: state.next_to_lock(),
  })
}

fn version_of(report: Str) -> http.Version {
  http.Version { tag: codec.hex(sha256.sha256(report)) }
}

fn show_report(_: SignedIn<Text>, request: Request, month: YearMonth) -> Response {
  claim if succeeds {
    result.status == 200 and any reports.text(_, asked) returned some(text) {
      asked == month and result.bytes() == text.bytes
    }
  }

  (report, version) = database.read(request, state => {
    text = error.found(reports.text(state, month))
    (text, version_of(text))
  })

  http.json(200, report).header("etag", version.etag())
}

// An owner who sends the report's ETag in If-Match locks exactly what they reviewed, or nothing.
fn lock_month(owner: Staff<Text>, request: Request, month: YearMonth) -> Response {
  database.write(request, owner, (state, tx) => {
    lock = books.lock_month(edit state, tx, month)
    if request.check_preconditions(version_of(lock.report)) is not :full {
      fail error.new(412, "The report has changed since you read it.", code: "report_changed")
    }

    Created(view(month, lock)).respond()
  })
}
