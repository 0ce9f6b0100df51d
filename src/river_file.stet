// Reads a river file, which describes a made-up river and its faults. README.md gives the format.
import ./hours { Window, all_hours }
import ./network { Percent }
import ./river { Order, River, Site }
import ./route { route_from }
import ./schedule { Rate }
import ./simulation { Scenario }
import ./station { GaugeId, Inflow }

// The line is none if the mistake is something that the whole file lacks.
pub data BadFile { line: Int?, message: Text }

type Mistake { message: Text }

type Parser {
  scenario: Scenario = Scenario { river: River { hours: 0, sites: [] } },
  ids: Map<Text, GaugeId> = Map(),
  has_outlet: Set<GaugeId> = Set(),  // gauges that already flow into another
  settings: Set<Text> = Set(),       // those that have been set so far
}
  claim @scenario.river.never_forks()
  claim every _, id in @ids { id < @scenario.river.sites.size }
  claim every site in @scenario.river.sites {
    every inflow in site.inflows { @has_outlet.has(inflow.from) }
  }

pub fn parse(text: Str) -> Scenario {
  claim if succeeds { result.river.never_forks() }

  var parser = Parser {}
  for index, line in text.lines() {
    (content, _) = line.cut('#')
    parser.read_line(content.words().list()) catch mistake {
      fail BadFile { line: index + 1, message: mistake.message }
    }
  }

  if not parser.settings.has("hours") {
    fail BadFile { line: none, message: "there's no `hours` line" }
  }

  if parser.has_outlet.is_empty() {
    fail BadFile { line: none, message: "there's no stretch, since no gauge has a `from`" }
  }

  parser.scenario
}

fn Parser.read_line(edit self, words: [Str]) {
  match words {
    [] => {}
    ["hours", count] => @scenario.river.hours = parse_hours(@once("hours", count))
    ["patience", count] => @scenario.patience = parse_hours(@once("patience", count))
    ["linger", count] => @scenario.linger = parse_hours(@once("linger", count))
    ["drop", chance] => @scenario.faults.drop = parse_percent(@once("drop", chance))
    ["repeat", chance] => @scenario.faults.repeat = parse_percent(@once("repeat", chance))
    ["delay", count] => @scenario.faults.max_delay = parse_hours(@once("delay", count))
    ["gauge", name, "tolerance", liters, ..] => @add_gauge(name, parse_liters(liters), words[4..])
    ["flow", name, liters, ..] => @site(name).flows.push(parse_rate(liters, words[3..]))
    ["release", name, liters, ..] => @headwater(name).releases.push(parse_rate(liters, words[3..]))
    ["withdraw", name, liters, ..] =>
      @stretch(name).withdrawals.push(parse_rate(liters, words[3..]))
    ["order", buyer, liters, "from", dam, "to", gauge, "hours", _] => {
      @add_order(buyer, dam, gauge, parse_rate(liters, words[7..]))
    }
    ["leak", name, liters, ..] => @stretch(name).leaks.push(parse_rate(liters, words[3..]))
    ["meter-off", name, ..] => @site(name).meter_off.push(parse_window(words[2..]))
    ["radio-off", name, ..] => {
      @scenario.faults.outages.push((:radio(@id(name)), parse_window(words[2..])))
    }
    ["cut", one, other, ..] => {
      if one == other {
        fail Mistake { message: "a link needs two different gauges" }
      }

      @scenario.faults.outages.push((:link(@id(one), @id(other)), parse_window(words[3..])))
    }
    [keyword, ..] => {
      form = form_of(keyword) else fail Mistake { message: "no line begins with `{keyword}`" }
      fail Mistake { message: "expected `{keyword} {form}`" }
    }
  }
}

table form_of(keyword: Str) -> Str? {
  "hours" or "patience" or "linger" or "delay" => "HOURS"
  "drop" or "repeat"                           => "PERCENT%"
  "gauge"                                      => "NAME tolerance LITERS [from GAUGE HOURS]..."
  "flow" or "release" or "withdraw" or "leak"  => "GAUGE LITERS [hours FIRST-LAST]"
  "order"                                      => "BUYER LITERS from GAUGE to GAUGE hours FIRST-LAST"
  "meter-off" or "radio-off"                   => "GAUGE [hours FIRST-LAST]"
  "cut"                                        => "GAUGE GAUGE [hours FIRST-LAST]"
  else                                         => none
}

// Returns the value, unless this setting already has one.
fn Parser.once(edit self, setting: Str, value: Str) -> Text {
  if not @settings.add(setting) { fail Mistake { message: "`{setting}` is set twice" } }
  value
}

fn Parser.add_gauge(edit self, name: Str, tolerance: Size, sources: [Str]) {
  if @ids.has(name) {
    fail Mistake { message: "there's already a gauge named {name}" }
  }

  check_name(name)

  var inflows = List<Inflow>()
  for source in sources.chunks(3) {
    invariant every gauge in old @has_outlet { @has_outlet.has(gauge) }
    invariant every inflow in inflows {
      @has_outlet.has(inflow.from) and not (old @has_outlet).has(inflow.from)
    }

    ["from", above, travel] = source else fail Mistake { message: "expected `from GAUGE HOURS`" }
    from = @id(above)

    // A gauge that fed two others, or one twice, would have its water counted twice.
    if not @has_outlet.add(from) {
      fail Mistake { message: "{above} already flows into a gauge" }
    }

    inflows.push(Inflow { from, travel: parse_hours(travel) })
  }

  @ids[name] = @scenario.river.sites.size
  @scenario.river.sites.push(Site { name, tolerance, inflows })
}

fn Parser.add_order(edit self, buyer: Str, from: Str, to: Str, pumped: Rate) {
  check_name(buyer)
  dam = @id(from)
  gauge = @id(to)
  if not @site(from).inflows.is_empty() {
    fail Mistake { message: "an order has to be from a headwater, and {from} has gauges above it" }
  }

  route = route_from(@scenario.river, dam)
  stop = route.first_where(each => each.gauge == gauge)
    else fail Mistake { message: "{to} isn't below {from}" }

  travel = stop.travel
  leaving = Window { first: pumped.hours.first - travel, last: pumped.hours.last - travel }
  if leaving.first < 0 {
    earliest = "the earliest hour at {to} is {travel}"
    fail Mistake { message: "the water would leave {from} before hour 0: {earliest}" }
  }

  liters = pumped.liters
  @site(from).flows.push(Rate { liters, hours: leaving })
  @site(to).withdrawals.push(pumped)
  @scenario.river.orders.push(Order { buyer, liters, dam, gauge, travel, leaving })
}

fn Parser.id(self, name: Str) -> GaugeId {
  @ids.get(name) else fail Mistake { message: "no earlier line has a gauge named {name}" }
}

fn Parser.site(self, name: Str) -> edit Site fails Mistake { @scenario.river.sites[@id(name)] }

fn Parser.headwater(self, name: Str) -> edit Site fails Mistake {
  if not @site(name).inflows.is_empty() {
    fail Mistake { message: "a release has to be at a headwater, and {name} has gauges above it" }
  }

  @site(name)
}

fn Parser.stretch(self, name: Str) -> edit Site fails Mistake {
  if @site(name).inflows.is_empty() {
    fail Mistake { message: "{name} is a headwater, so there's no stretch above it" }
  }

  @site(name)
}

fn check_name(name: Str) {
  if name.char_list().any(char => char.is_unsafe_to_print()) {
    fail Mistake { message: "a name can't contain a control character" }
  }
}

fn parse_rate(liters: Str, window: [Str]) -> Rate {
  Rate { liters: parse_liters(liters), hours: parse_window(window) }
}

fn parse_window(words: [Str]) -> Window {
  if words.is_empty() { return all_hours }
  ["hours", range] = words
    else fail Mistake { message: "expected `hours FIRST-LAST` or nothing more" }

  (start, end) = range.cut('-')
  first = parse_hours(start)
  last_text = end else start
  if last_text.is_empty() { return Window { first, last: all_hours.last } }

  last = parse_hours(last_text)
  if last < first {
    fail Mistake { message: "hours {range} end before they begin" }
  }

  Window { first, last }
}

fn parse_liters(word: Str) -> Size { parse_whole(word, "liters", 1 << 56) }
fn parse_hours(word: Str) -> u32 { u32(parse_whole(word, "hours", u32.max_value())) }

fn parse_percent(word: Str) -> Percent {
  digits = word.strip_suffix("%")
    else fail Mistake { message: "expected a percentage, such as 10%" }
  parse_whole(digits, "percent", 100)
}

fn parse_whole(word: Str, unit: Str, most: Size) -> Size {
  claim if succeeds { result <= most }

  if word.is_empty() or not word.bytes.all(byte => byte.is_digit()) {
    fail Mistake { message: "expected a whole number of {unit}, but found `{word}`" }
  }

  if word.to_int() is some(number) and 0 <= number <= most { return number }
  fail Mistake { message: "{word} is more than {most} {unit}" }
}
