import concurrency_check { Call, Timing }
import cores
import sim
import ./day { Position }
import ./record { Kind }

// Each station's amounts fill one decimal digit, so a sum shows which stations are in it.
table Site | id: Str | digit: Int {
  north    | "N"     | 1
  ridge    | "R"     | 10
  south    | "S"     | 100
}

type Amount = Int where 1 <= it <= 9
data Post { site: Site, kind: Kind, amount: Amount }

// The ridge is in all three basins, so that holding them two at a time isn't enough.
const members: List<List<Site>> = [[:north, :ridge], [:ridge, :south], [:ridge]]

fn three_basins() -> Catalog {
  var catalog = Catalog()
  catalog.add_line("Animas = N R") catch _ { panic("the line is valid") }
  catalog.add_line("Dolores = R S") catch _ { panic("the line is valid") }
  catalog.add_line("Gila = R") catch _ { panic("the line is valid") }
  catalog
}

fn send(board: Board, post: Post, position: Position) {
  millimetres = post.amount * post.site.digit
  expect board.post(post.site.id, Reading { kind: post.kind, offset: 0, millimetres, position })
}

fn share_in(sum: i128, site: Site) -> Int { Int(sum / site.digit % 10) }

fn sums_cover_the_same_stations(summary: Summary) -> Bool {
  Site.all.all(site => {
    is_counted = summary.counted.any(each => each.id == site.id)
    (share_in(summary.current_sum, site) > 0) == is_counted
      and (share_in(summary.median_sum, site) > 0) == is_counted
  })
}

fn is_consistent(basins: [Summary]) -> Bool {
  basins.all(each => {
    sums_cover_the_same_stations(each)
      and share_in(each.current_sum, :ridge) == share_in(basins[0].current_sum, :ridge)
      and share_in(each.median_sum, :ridge) == share_in(basins[0].median_sum, :ridge)
  })
}

test "a station that's in no basin changes nothing" {
  (board, basins) = set_up(three_basins())
  with Basins = take basins {
    before = board.snapshot()
    position = Position { file: 0, line: 1 }
    expect not board.post("X", Reading { kind: :current, offset: 0, millimetres: 1, position })
    expect board.snapshot() == before
  }
}

fn send_for_every_site(board: Board, kind: Kind) {
  for line, site in Site.all {
    post = Post { site, kind, amount: Int(kind) + 1 }
    send(board, post, Position { file: Int(kind), line })
    expect is_consistent(board.snapshot())
  }
}

test "at every step, both sums cover the same stations, and the basins agree" {
  (board, basins) = set_up(three_basins())
  with Basins = take basins {
    // One task has the current values, one the corrections and one the medians.
    _ = sim.always(
      () => is_consistent([Basins.summary(0), Basins.summary(1), Basins.summary(2)]),
      () => simulate(only: [], () => cores.map(Kind.all, kind => send_for_every_site(board, kind))),
    )

    expect board.snapshot().map(each => (each.current_sum, each.median_sum))
      == [(22, 33), (220, 330), (20, 30)]
  }
}

type Step = post(Post) | look
type Steps = List<Step> where it.size <= 6
data Request { step: Step, position: Position }
type Sums = List<(Int, Int)>
type Calls = List<Call<Request, Sums>>

// The model keeps every post, and works the sums out afresh for each look.
type History = Map<(Int, Int), Post>

fn latest(history: History, site: Site, kind: Kind) -> Int? {
  key = try history.keys().filter(at => history[at].site == site and history[at].kind == kind).max()
  history[key].amount * site.digit
}

fn expected_sums(history: History) -> Sums {
  members.map(sites => {
    var current_sum = 0, median_sum = 0
    for site in sites {
      current =
        latest(history, site, :correction) else latest(history, site, :current) else continue
      median = latest(history, site, :median) else continue
      current_sum += current
      median_sum += median
    }

    (current_sum, median_sum)
  })
}

fn fits(edit history: History, call: Call<Request, Sums>) -> Bool {
  match call.request.step {
    :post(post) => {
      history[(call.request.position.file, call.request.position.line)] = post
      true
    }
    :look => call.result == expected_sums(history)
  }
}

fn perform(board: Board, request: Request) -> Sums {
  match request.step {
    :post(post) => {
      send(board, post, request.position)
      []
    }
    :look => board.snapshot().map(each => (Int(each.current_sum), Int(each.median_sum)))
  }
}

fn run_script(board: Board, file: Int, steps: [Step]) -> Calls {
  List.filled_by(steps.size, line => {
    request = Request { step: steps[line], position: Position { file, line } }
    concurrency_check.call(request, Timing {}, each => perform(board, each))
  })
}

test "ingests, corrections and looks match some sequential order" (scripts: [Steps; 3]) {
  // The shared station starts with both values, so that most posts to it change what a look sees.
  opening: Steps = [
    :post(Post { site: :ridge, kind: :current, amount: 1 }),
    :post(Post { site: :ridge, kind: :median, amount: 1 }),
  ]

  (board, basins) = set_up(three_basins())
  with Basins = take basins {
    var calls: List<Calls> = [run_script(board, 0, opening)]
    calls += cores.map([1, 2, 3], file => run_script(board, file, scripts[file - 1]))
    calls.push(run_script(board, 4, [:look]))

    merged = concurrency_check.merge(calls)
    expect merged.all(call => call.result is not none)
    expect concurrency_check.find_violation(History(), merged, fits) is none
  }
}
