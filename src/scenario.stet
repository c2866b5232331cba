// Reads a scenario: the nodes, how the network behaves, and what happens when. README.md gives the
// format.
import time
import ./booking { Booking, Calendar, Plan, Span }
import ./message { Address }
import ./millis { Millis }
import ./quorum { GroupSize }

pub type Percent = Int where 0 <= it <= 100

pub data Network {
  min_delay: Millis = 1,
  max_delay: Millis = 10,
  lost: Percent = 0,
  repeated: Percent = 0,
  late: Percent = 0,
} where min_delay <= max_delay

// Just longer than a request and its reply can take, unless one is late.
pub fn Network.round_trip(self) -> Int { 2 * @max_delay + 1 }

// How long a client may keep starting attempts at a plan.
pub type Limit = Millis where it > 0

pub type Incident =
  // Inline, a plan would slow the simulator's queue by a fifth.
  | submit(client: Int, Frozen<Plan>, limit: Limit?)
  | crash(Address, only_if_spare: Bool)
  | restart(Address)
  | cut(Address, Address)
  | heal(Address, Address)

// What each name stands for. A name's position is the number that the nodes know it by.
pub type Names<T: Copy> { meanings: Map<Text, T> = Map() }

pub fn Names.count(self) -> Size { @meanings.size }
pub fn Names.name(self, number: Int) -> Str { @meanings.key_at(number) }

pub data Scenario {
  replicas: GroupSize = 3,
  seed: u64 = 1,
  network: Network = Network {},
  stop: Millis? = none,
  calendars: Names<Calendar> = Names {},
  clients: Names<Int> = Names {},
  bookings: Names<Booking> = Names {},
  plans: Int = 0,  // How many lines book, cancel or move.
  script: List<(Millis, Incident)> = [],
}

pub fn Scenario.name_of(self, node: Address) -> Text {
  match node {
    :client(index) => @clients.name(index)
    :replica(calendar, index) => "{@calendars.name(calendar)}/{index + 1}"
  }
}

pub data BadLine { number: Int, problem: Text }
data Problem { text: Text }

pub fn parse(text: Str) -> Scenario {
  var scenario = Scenario {}
  for index, line in text.replace("\r\n", "\n").replace("\r", "\n").lines() {
    scenario.add_line(words_in(line)) catch e {
      fail BadLine { number: index + 1, problem: e.text }
    }
  }

  scenario
}

// A line's words, up to any comment. Only a # that begins a word starts one.
fn words_in(line: Str) -> List<Str> {
  var words = List<Str>()
  for word in line.words() {
    if word.starts_with("#") { break }
    if word.has('#') { fail expected("a word with no # in it", word) }
    words.push(word)
  }

  words
}

fn Scenario.add_line(edit self, words: [Str]) {
  if words is ["at", when, ..] {
    at = parse_time(when)
    incident = @parse_incident(words[2..])
    @script.push((at, incident))
    return
  }

  match words {
    [] => {}
    ["calendars", _, ..] => for name in words[1..] { @calendars.add(name, @calendars.count()) }
    ["clients", _, ..] => for name in words[1..] { @clients.add(name, @clients.count()) }
    ["replicas", count] => {
      if @script.size > 0 {
        fail Problem { text: "replicas has to come before the first `at` line" }
      }

      @replicas = parse_group_size(count)
    }
    ["seed", seed] => @seed = seed.to_u64() else fail expected("a whole number for the seed", seed)
    ["stop", when] => @stop = parse_time(when)
    ["delay", low, high] => {
      min_delay = parse_time(low)
      max_delay = parse_time(high)
      if min_delay > max_delay { fail Problem { text: "the shorter delay has to come first" } }
      @network = Network { ..@network, min_delay, max_delay }
    }
    ["lost", share] => @network.lost = parse_percent(share)
    ["repeated", share] => @network.repeated = parse_percent(share)
    ["late", share] => @network.late = parse_percent(share)
    else => fail expected("a setting or an `at` line", words.join(" "))
  }
}

fn Scenario.parse_incident(edit self, words: [Str]) -> Incident {
  match words {
    [first, ..] if Verb.from_name(first) is some(verb) => @parse_request(verb, words)
    ["crash", node] => :crash(@parse_node(node), false)
    ["crash", node, "if", "spare"] => :crash(@parse_node(node), true)
    ["restart", node] => :restart(@parse_node(node))
    ["cut" | "heal", a, b] => {
      first = @parse_node(a)
      second = @parse_node(b)
      if first == second { fail Problem { text: "a link needs two different nodes" } }
      if words[0] == "cut" { :cut(first, second) } else { :heal(first, second) }
    }
    else => fail expected(
      "book, cancel, move, crash NODE, restart NODE, cut NODE NODE or heal NODE NODE",
      words.join(" "),
    )
  }
}

table Verb | form: Str {
  book     | "book NAME by CLIENT from START to END with CALENDAR..."
  cancel   | "cancel NAME by CLIENT"
  move     | "move NAME as NEW_NAME by CLIENT from START to END with CALENDAR..."
}

// The parts of a line that books, cancels or moves, before any name is looked up.
data RequestLine { client: Str, limit: Limit?, ends: Str?, makes: Care? }
data Care { name: Str, start: Str, end: Str, nannies: [Str] }

// This is none if the line doesn't have its verb's form. A limit comes just after the client, and
// anywhere else, `within` is a name.
fn split_request(verb: Verb, line: [Str]) -> RequestLine? {
  var words = Words { rest: line }
  subject = try words.after(verb.name)
  name = if verb is :move { try words.after("as") } else { subject }
  client = try words.after("by")
  limit = words.after("within").map(word => parse_limit(word))
  if verb is :cancel {
    if not words.rest.is_empty() { return none }
    return RequestLine { client, limit, ends: subject, makes: none }
  }

  start = try words.after("from")
  end = try words.after("to")
  nannies = try words.all_after("with")
  ends: Str? = if verb is :move { subject } else { none }
  RequestLine { client, limit, ends, makes: Care { name, start, end, nannies } }
}

// The words of a line that have yet to be read.
data Words { rest: [Str] }

// Reads the keyword and the word that follows it, if they come next.
fn Words.after(edit self, keyword: Str) -> Str? {
  [first, second, ..] = @rest else return none
  if first != keyword { return none }
  @rest = @rest[2..]
  second
}

// The words that follow the keyword, if it comes next and isn't the last.
fn Words.all_after(self, keyword: Str) -> [Str]? {
  if @rest is [first, _, ..] and first == keyword { @rest[1..] } else { none }
}

fn Scenario.parse_request(edit self, verb: Verb, words: [Str]) -> Incident {
  line = split_request(verb, words) else fail expected(verb.form, words.join(" "))
  ends = line.ends.map(name => @bookings.find("booking", name))
  makes = line.makes.map(care => @parse_booking(care))
  client = @clients.find("client", line.client)
  plan = match (ends, makes) {
    (none, some(made)) => Plan.book(@plans, made)
    (some(ended), none) => Plan.cancel(@plans, ended)
    (some(ended), some(made)) => Plan.move(@plans, ended, made)
    (none, none) => panic("a request makes a booking or ends one")
  }

  // Later lines get the booking as the plan makes it, with any calendars that a move leaves.
  if line.makes is some(care) and plan.makes is some(made) { @bookings.add(care.name, made) }
  @plans += 1
  :submit(client, Frozen.of(plan), line.limit)
}

fn Scenario.parse_booking(self, care: Care) -> Booking {
  span = parse_span(care.start, care.end)
  calendars = care.nannies.map(nanny => @calendars.find("calendar", nanny))
  if Set.of(calendars).size < calendars.size { fail Problem { text: "a calendar is named twice" } }
  Booking { number: @bookings.count(), span, calendars }
}

fn Scenario.parse_node(self, word: Str) -> Address {
  (name, some(digits)) = word.cut('/') else return :client(@clients.find("client", word))
  calendar: Calendar = @calendars.find("calendar", name)
  if digits.to_int() is some(n) and 1 <= n <= @replicas { return :replica(calendar, n - 1) }
  fail expected("a replica from {name}/1 to {name}/{@replicas}", word)
}

fn Names.add(edit self, name: Str, take meaning: T) {
  if name.chars.any(c => c == '/' or c.is_unsafe_to_print()) {
    fail expected("a name with no slash or control character", name)
  }

  if @meanings.has(name) { fail Problem { text: "the name {name} is already in use" } }
  @meanings[name] = meaning
}

fn Names.find(self, kind: Str, name: Str) -> T {
  @meanings.get(name) else fail Problem { text: "no {kind} named {name} has been declared" }
}

fn parse_time(word: Str) -> Millis {
  millis.parse(word)
    else fail expected("whole milliseconds up to a year, such as 20ms or 1.5s", word)
}

fn parse_limit(word: Str) -> Limit {
  Limit.of(parse_time(word)) else fail expected("a limit that's more than zero", word)
}

fn parse_group_size(word: Str) -> GroupSize {
  if word.to_int() is some(n) and GroupSize.of(n) is some(size) { return size }
  fail expected("1 to 255 replicas", word)
}

fn parse_percent(word: Str) -> Percent {
  if word.strip_suffix("%")?.to_int() is some(n) and Percent.of(n) is some(percent) {
    return percent
  }

  fail expected("0% to 100%", word)
}

fn parse_span(first: Str, last: Str) -> Span {
  start = parse_moment(first)
  end = parse_moment(last)
  if end <= start {
    fail Problem { text: "a booking has to end after it starts" }
  }

  Span { start, end }
}

fn parse_moment(word: Str) -> Moment {
  time.parse("{word}:00Z") else fail expected("a time such as 2027-01-11T09:00", word)
}

// The form that `parse_moment` reads.
pub fn format_moment(moment: Moment) -> Text { time.format(moment).first_bytes(16) }

fn expected(wanted: Str, found: Str) -> Problem {
  Problem { text: "expected {wanted}, but found `{found}`" }
}
