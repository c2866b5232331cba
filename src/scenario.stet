// Reads a scenario: the nodes, how the network behaves, and what happens when. README.md gives the
// format.
import time
import ./booking { Booking, Calendar, Plan, Span }
import ./message { Address }
import ./millis { Millis }
import ./quorum { GroupSize }

pub type Percent = Int where 0 <= it <= 100

pub data Network {
  min_delay: Millis = 1,
  max_delay: Millis = 10,
  lost: Percent = 0,
  repeated: Percent = 0,
  late: Percent = 0,
} where min_delay <= max_delay

// Just longer than a request and its reply can take, unless one is late.
pub fn Network.round_trip(self) -> Int { 2 * @max_delay + 1 }

// How long a client may keep starting attempts at a plan.
pub type Limit = Millis where it > 0

pub type Incident =
  // Inline, a plan would slow the simulator's queue by a fifth.
  | submit(client: Int, Frozen<Plan>, limit: Limit?)
  | crash(Address, only_if_spare: Bool)
  | restart(Address)
  | cut(Address, Address)
  | heal(Address, Address)

// A name's position in its Names is the number that the nodes know it by.
pub type Names { numbers: Map<Text, Int> = Map() }

pub fn Names.count(self) -> Size { @numbers.size }
pub fn Names.name(self, number: Int) -> Str { @numbers.key_at(number) }

pub data Scenario {
  replicas: GroupSize = 3,
  seed: u64 = 1,
  network: Network = Network {},
  stop: Millis? = none,
  calendars: Names = Names {},
  clients: Names = Names {},
  bookings: Names = Names {},
  declared: List<Booking> = [],  // What each of those names stands for.
  plans: Int = 0,                // How many lines book, cancel or move.
  script: List<(Millis, Incident)> = [],
}

pub fn Scenario.name_of(self, node: Address) -> Text {
  match node {
    :client(index) => @clients.name(index)
    :replica(calendar, index) => "{@calendars.name(calendar)}/{index + 1}"
  }
}

pub data BadLine { number: Int, problem: Text }
data Problem { text: Text }

pub fn parse(text: Str) -> Scenario {
  var scenario = Scenario {}
  for index, line in text.replace("\r\n", "\n").replace("\r", "\n").lines() {
    scenario.add_line(words_in(line)) catch e {
      fail BadLine { number: index + 1, problem: e.text }
    }
  }

  scenario
}

// A line's words, up to any comment. Only a # that begins a word starts one.
fn words_in(line: Str) -> List<Str> {
  var words = List<Str>()
  for word in line.words() {
    if word.starts_with("#") { break }
    if word.has('#') { fail expected("a word with no # in it", word) }
    words.push(word)
  }

  words
}

fn Scenario.add_line(edit self, words: [Str]) {
  if words is ["at", when, ..] {
    at = parse_time(when)
    incident = @parse_incident(words[2..])
    @script.push((at, incident))
    return
  }

  match words {
    [] => {}
    ["calendars", _, ..] => for name in words[1..] { _ = @calendars.add(name) }
    ["clients", _, ..] => for name in words[1..] { _ = @clients.add(name) }
    ["replicas", count] => {
      if @script.size > 0 {
        fail Problem { text: "replicas has to come before the first `at` line" }
      }

      @replicas = parse_group_size(count)
    }
    ["seed", seed] => @seed = seed.to_u64() else fail expected("a whole number for the seed", seed)
    ["stop", when] => @stop = parse_time(when)
    ["delay", low, high] => {
      min_delay = parse_time(low)
      max_delay = parse_time(high)
      if min_delay > max_delay { fail Problem { text: "the shorter delay has to come first" } }
      @network = Network { ..@network, min_delay, max_delay }
    }
    ["lost", share] => @network.lost = parse_percent(share)
    ["repeated", share] => @network.repeated = parse_percent(share)
    ["late", share] => @network.late = parse_percent(share)
    else => fail expected("a setting or an `at` line", words.join(" "))
  }
}

fn Scenario.parse_incident(edit self, words: [Str]) -> Incident {
  (rest, limit) = split_limit(words)
  match rest {
    ["book", name, "by", client, "from", start, "to", end, "with", _, ..] => {
      (taker, booking) = @declare(name, client, parse_span(start, end), rest[9..])
      :submit(taker, @record(Plan.book(@next_plan(), booking)), limit)
    }
    ["book", ..] =>
      fail expected("book NAME by CLIENT from START to END with CALENDAR...", words.join(" "))
    ["cancel", name, "by", client] => {
      ended = @find_booking(name)
      :submit(@clients.find("client", client), Frozen.of(Plan.cancel(@next_plan(), ended)), limit)
    }
    ["cancel", ..] => fail expected("cancel NAME by CLIENT", words.join(" "))
    ["move", name, "as", new_name, "by", client, "from", start, "to", end, "with", _, ..] => {
      replaced = @find_booking(name)
      (taker, booking) = @declare(new_name, client, parse_span(start, end), rest[11..])
      :submit(taker, @record(Plan.move(@next_plan(), replaced, booking)), limit)
    }
    ["move", ..] => fail expected(
      "move NAME as NEW_NAME by CLIENT from START to END with CALENDAR...",
      words.join(" "),
    )
    ["crash", node] => :crash(@parse_node(node), false)
    ["crash", node, "if", "spare"] => :crash(@parse_node(node), true)
    ["restart", node] => :restart(@parse_node(node))
    ["cut" | "heal", a, b] => {
      first = @parse_node(a)
      second = @parse_node(b)
      if first == second { fail Problem { text: "a link needs two different nodes" } }
      if words[0] == "cut" { :cut(first, second) } else { :heal(first, second) }
    }
    else => fail expected(
      "book, cancel, move, crash NODE, restart NODE, cut NODE NODE or heal NODE NODE",
      words.join(" "),
    )
  }
}

// Takes out `within TIME`, if it comes just after the client. Anywhere else, `within` is a name.
fn split_limit(words: [Str]) -> (List<Str>, Limit?) {
  at = match words {
    ["book" | "cancel", _, "by", _, "within", _, ..] => 4
    ["move", _, "as", _, "by", _, "within", _, ..] => 6
    else => return (words, none)
  }

  word = words[at + 1]
  limit = Limit.of(parse_time(word)) else fail expected("a limit that's more than zero", word)
  (words[..at] + words[at + 2..], limit)
}

// Names a booking, and gives it with the client that takes it.
fn Scenario.declare(
  edit self,
  name: Str,
  client: Str,
  span: Span,
  nannies: [Str],
) -> (Int, Booking) {
  calendars = nannies.map(nanny => @calendars.find("calendar", nanny))
  if Set.of(calendars).size < calendars.size { fail Problem { text: "a calendar is named twice" } }
  taker = @clients.find("client", client)
  (taker, Booking { number: @bookings.add(name), span, calendars })
}

// Keeps the booking as the plan makes it, for later lines to change.
fn Scenario.record(edit self, take plan: Plan) -> Frozen<Plan> {
  if plan.makes is some(made) { @declared.push(made) }
  Frozen.of(plan)
}

fn Scenario.find_booking(self, name: Str) -> Booking { @declared[@bookings.find("booking", name)] }

fn Scenario.next_plan(edit self) -> Int {
  @plans += 1
  @plans - 1
}

fn Scenario.parse_node(self, word: Str) -> Address {
  (name, some(digits)) = word.cut('/') else return :client(@clients.find("client", word))
  calendar: Calendar = @calendars.find("calendar", name)
  if digits.to_int() is some(n) and 1 <= n <= @replicas { return :replica(calendar, n - 1) }
  fail expected("a replica from {name}/1 to {name}/{@replicas}", word)
}

fn Names.add(edit self, name: Str) -> Int {
  if name.chars.any(c => c == '/' or c.is_unsafe_to_print()) {
    fail expected("a name with no slash or control character", name)
  }

  if @numbers.has(name) { fail Problem { text: "the name {name} is already in use" } }
  number = @numbers.size
  @numbers[name] = number
  number
}

fn Names.find(self, kind: Str, name: Str) -> Int {
  @numbers.get(name) else fail Problem { text: "no {kind} named {name} has been declared" }
}

fn parse_time(word: Str) -> Millis {
  millis.parse(word)
    else fail expected("whole milliseconds up to a year, such as 20ms or 1.5s", word)
}

fn parse_group_size(word: Str) -> GroupSize {
  if word.to_int() is some(n) and GroupSize.of(n) is some(size) { return size }
  fail expected("1 to 255 replicas", word)
}

fn parse_percent(word: Str) -> Percent {
  if word.strip_suffix("%")?.to_int() is some(n) and Percent.of(n) is some(percent) {
    return percent
  }

  fail expected("0% to 100%", word)
}

fn parse_span(first: Str, last: Str) -> Span {
  start = parse_moment(first)
  end = parse_moment(last)
  if end <= start {
    fail Problem { text: "a booking has to end after it starts" }
  }

  Span { start, end }
}

fn parse_moment(word: Str) -> Moment {
  time.parse("{word}:00Z") else fail expected("a time such as 2027-01-11T09:00", word)
}

// The form that `parse_moment` reads.
pub fn format_moment(moment: Moment) -> Text { time.format(moment).first_bytes(16) }

fn expected(wanted: Str, found: Str) -> Problem {
  Problem { text: "expected {wanted}, but found `{found}`" }
}
