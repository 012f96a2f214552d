import concurrency_check { Call, Timing }
import cores
import sim
import ./basin { LeftOut }
import ./day { Position, Reading }
import ./record { Kind }

// Each station's amounts fill one decimal digit, so a sum shows which stations are in it.
table Site | id: Str | digit: Int {
  north    | "N"     | 1
  ridge    | "R"     | 10
  south    | "S"     | 100
}

type Amount = Int where 1 <= it <= 9
type NearOffset = Int where -1 <= it <= 1
data Post { site: Site, kind: Kind, amount: Amount, offset: NearOffset = 0 }

// The ridge is in all three basins, so that holding them two at a time isn't enough.
const members: List<List<Site>> = [[:north, :ridge], [:ridge, :south], [:ridge]]

fn three_basins() -> Catalog {
  var catalog = Catalog()
  catalog.add_line("Animas = N R") catch _ { panic("the line is valid") }
  catalog.add_line("Dolores = R S") catch _ { panic("the line is valid") }
  catalog.add_line("Gila = R") catch _ { panic("the line is valid") }
  catalog
}

fn send(board: Board, post: Post, position: Position) {
  millimetres = post.amount * post.site.digit
  reading = Reading { kind: post.kind, offset: post.offset, millimetres, position }
  expect board.post(post.site.id, :reading(reading))
}

fn share_in(sum: i128, site: Site) -> Int { Int(sum / site.digit % 10) }

fn day_of(summary: Summary, site: Site) -> Int? {
  summary.counted.first_where(each => each.id == site.id)?.offset
}

fn sums_cover_the_same_stations(summary: Summary) -> Bool {
  Site.all.all(site => {
    is_counted = day_of(summary, site) is not none
    (share_in(summary.current_sum, site) > 0) == is_counted
      and (share_in(summary.median_sum, site) > 0) == is_counted
  })
}

fn is_consistent(basins: [Summary]) -> Bool {
  basins.all(each => {
    sums_cover_the_same_stations(each)
      and share_in(each.current_sum, :ridge) == share_in(basins[0].current_sum, :ridge)
      and share_in(each.median_sum, :ridge) == share_in(basins[0].median_sum, :ridge)
      and day_of(each, :ridge) == day_of(basins[0], :ridge)
  })
}

test "a station that's in no basin changes nothing" {
  (board, basins) = set_up(three_basins())
  with Basins = take basins {
    before = board.snapshot()
    position = Position { file: 0, line: 1 }
    reading = Reading { kind: :current, offset: 0, millimetres: 1, position }
    expect not board.post("X", each(Update.reading(reading), Update.withdrawal(0)))
    expect board.snapshot() == before
  }
}

fn send_for_every_site(board: Board, kind: Kind) {
  for line, site in Site.all {
    post = Post { site, kind, amount: Int(kind) + 1 }
    send(board, post, Position { file: Int(kind), line })
    expect is_consistent(board.snapshot())
  }
}

// Each day has its own amounts, so the sums show whether they're both from the day that's listed.
fn is_one_days_pair(summary: Summary) -> Bool {
  offset = day_of(summary, :ridge) else return true
  (summary.current_sum, summary.median_sum) == (20 + 10 * offset, 70 + 10 * offset)
}

fn is_moved_whole(basins: [Summary]) -> Bool {
  is_consistent(basins) and basins.all(is_one_days_pair)
}

fn send_day(board: Board, offset: NearOffset) {
  for line, (kind, amount) in [(Kind.median, 7), (Kind.current, 2)] {
    post = Post { site: :ridge, kind, amount: amount + offset, offset }
    send(board, post, Position { file: offset + 1, line })
    expect is_moved_whole(board.snapshot())
  }
}

fn withdraw_ridge(board: Board) {
  expect board.post(Site.ridge.id, :withdrawal(0))
  expect board.snapshot().all(each => (each.current_sum, each.median_sum) == (0, 0))
}

// What one task does. It isn't a closure, which wouldn't see the basins that run_together provides.
type Job = every_site(Kind) | ridge_day(NearOffset) | ridge_withdrawal

fn Job.run(self, board: Board) {
  match self {
    :every_site(kind) => send_for_every_site(board, kind)
    :ridge_day(offset) => send_day(board, offset)
    :ridge_withdrawal => withdraw_ridge(board)
  }
}

// Runs the jobs at the same time, in many orders, and checks the rule at every step. The `earlier`
// ones have finished by then. Returns the basins as they end up.
fn run_together(
  jobs: [Job],
  rule: concurrent fn([Summary]) -> Bool,
  earlier: [Job] = [],
) -> List<Summary> {
  (board, basins) = set_up(three_basins())
  with Basins = take basins {
    for job in earlier { job.run(board) }
    _ = sim.always(
      () => rule([Basins.summary(0), Basins.summary(1), Basins.summary(2)]),
      () => simulate(only: [], () => cores.map(jobs, job => job.run(board))),
    )

    board.snapshot()
  }
}

test "at every step, both sums cover the same stations, and the basins agree" {
  basins = run_together(Kind.all.map(kind => Job.every_site(kind)), is_consistent)
  expect basins.map(each => (each.current_sum, each.median_sum)) == [(22, 33), (220, 330), (20, 30)]
}

test "at every step, a station that's moving to a nearer day has one day's pair in every basin" {
  basins = run_together([:ridge_day(1), :ridge_day(-1), :ridge_day(0)], is_moved_whole)
  expect basins.map(each => day_of(each, :ridge)) == [0, 0, 0]
}

test "at every step, a station that's being withdrawn is in all of its basins or in none" {
  jobs: [Job] = [:ridge_day(-1), :ridge_day(0), :ridge_withdrawal]
  basins = run_together(jobs, is_moved_whole, earlier: [:ridge_day(1)])
  expect basins.all(each => each.left_out.has(LeftOut { id: "R", reason: :withdrawn }))
}

type Step = post(Post) | withdraw(Site, NearOffset) | look
type Steps = List<Step> where it.size <= 6
type PostOrLook = Step where it is not :withdraw(_, _)
type PostsAndLooks = List<PostOrLook> where it.size <= 6
data Request { step: Step, position: Position }
type Sums = List<(Int, Int)>
type Calls = List<Call<Request, Sums>>

// The model keeps every post and withdrawal, and works the sums out afresh for each look.
data History { posts: Map<(Int, Int), Post> = Map(), withdrawn: Set<(Site, Int)> = Set() }

fn latest(history: History, site: Site, kind: Kind, offset: Int) -> Int? {
  rivals =
    history.posts.filter((_, post) => (post.site, post.kind, post.offset) == (site, kind, offset))
  history.posts[try rivals.keys().max()].amount * site.digit
}

fn pair_on(history: History, site: Site, offset: Int) -> (Int, Int)? {
  if history.withdrawn.any(each => each.0 == site and each.1.abs() <= offset.abs()) { return none }
  current = latest(history, site, :correction, offset) else latest(history, site, :current, offset)
  median = latest(history, site, :median, offset) else latest(history, site, :median, 0)
  (try current, try median)
}

fn expected_sums(history: History) -> Sums {
  members.map(sites => {
    var current_sum = 0, median_sum = 0
    for site in sites {
      pairs = [0, -1, 1].filter_map(offset => pair_on(history, site, offset))
      (current, median) = pairs.first() else continue
      current_sum += current
      median_sum += median
    }

    (current_sum, median_sum)
  })
}

fn fits(edit history: History, call: Call<Request, Sums>) -> Bool {
  match call.request.step {
    :post(post) => {
      history.posts[(call.request.position.file, call.request.position.line)] = post
      true
    }
    :withdraw(site, offset) => {
      history.withdrawn.add((site, offset))
      true
    }
    :look => call.result == expected_sums(history)
  }
}

fn perform(board: Board, request: Request) -> Sums {
  match request.step {
    :post(post) => {
      send(board, post, request.position)
      []
    }
    :withdraw(site, offset) => {
      expect board.post(site.id, :withdrawal(offset))
      []
    }
    :look => board.snapshot().map(each => (Int(each.current_sum), Int(each.median_sum)))
  }
}

fn run_script(board: Board, file: Int, steps: [Step]) -> Calls {
  List.filled_by(steps.size, line => {
    request = Request { step: steps[line], position: Position { file, line } }
    concurrency_check.call(request, Timing {}, each => perform(board, each))
  })
}

fn expect_some_sequential_order(scripts: [List<Step>], offset: NearOffset) {
  // The shared station starts with both values, so that most posts to it change what a look sees.
  // Its value may be from a day that a later post moves it away from.
  opening: Steps = [
    :post(Post { site: :ridge, kind: :current, amount: 1, offset }),
    :post(Post { site: :ridge, kind: :median, amount: 1 }),
  ]

  (board, basins) = set_up(three_basins())
  with Basins = take basins {
    var calls: List<Calls> = [run_script(board, 0, opening)]
    calls += cores.map([1, 2, 3], file => run_script(board, file, scripts[file - 1]))
    calls.push(run_script(board, 4, [:look]))

    merged = concurrency_check.merge(calls)
    expect merged.all(call => call.result is not none)
    expect concurrency_check.find_violation(History {}, merged, fits) is none
  }
}

test "ingests, corrections and looks match some sequential order" (
  scripts: [PostsAndLooks; 3],
  offset: NearOffset,
) {
  expect_some_sequential_order(scripts.map(steps => steps.map<Step>(step => step)), offset)
}

test "withdrawals among them match some sequential order too" (
  scripts: [Steps; 3],
  offset: NearOffset,
) {
  expect_some_sequential_order(scripts.map(steps => copy steps[..]), offset)
}
