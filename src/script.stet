// Reads a plan that someone wrote by hand. Each line is one incident, as in "3s crash primary 1m".
import time
import ./herd { Cow }
import ./plan { Action, Incident, Plan, Target }
import ./protocol { Node }

pub table Problem | message: LogLine {
  bad_time        | "expected a time that isn't negative, such as 90s or 1h30m"
  long_time       | "expected a time of at most 100y"
  bad_action      | "expected visit COW, divert COW TIME, divert COW until-lifted, lift COW, crash WHO TIME or cut WHO TIME after the time"
  bad_cow         | "expected the number of a cow in the herd (see --cows)"
  bad_target      | "expected primary, standby, A, B, C or arbiter, or for a crash, mid-copy"
}

pub data BadLine { number: Int, problem: Problem }

pub fn parse(text: Str, herd_size: Cow) -> Plan {
  claim never panics

  var incidents = List<Incident>()
  for index, line in text.replace("\r\n", "\n").replace("\r", "\n").lines() {
    (code, _) = line.cut('#')
    words = code.words().list()
    if words.is_empty() { continue }

    incident = parse_incident(words, herd_size) catch problem {
      fail BadLine { number: index + 1, problem }
    }

    incidents.push(incident)
  }

  ends_at = incidents.map(incident => incident.at).max() else plan.start
  Plan { herd_size, incidents, ends_at }
}

fn parse_incident(words: [Str], herd_size: Cow) -> Incident {
  require not words.is_empty()

  at = plan.start + parse_time(words[0])
  action: Action = match words[1..] {
    ["visit", cow] => :visit(parse_cow(cow, herd_size))
    ["divert", cow, "until-lifted"] => :divert_until_lifted(parse_cow(cow, herd_size))
    ["divert", cow, lasting] => :divert(parse_cow(cow, herd_size), parse_time(lasting))
    ["lift", cow] => :lift(parse_cow(cow, herd_size))
    ["crash", "mid-copy", lasting] => :crash_mid_copy(parse_time(lasting))
    ["crash", target, lasting] => :crash(parse_target(target), parse_time(lasting))
    ["cut", target, lasting] => :cut(parse_target(target), parse_time(lasting))
    else => fail Problem.bad_action
  }

  Incident { at, action }
}

fn parse_time(word: Str) -> Duration {
  length = time.parse_duration(word) else {
    fail if looks_like_time(word) { Problem.long_time } else { Problem.bad_time }
  }

  if length < 0s { fail Problem.bad_time }
  if length > plan.longest_time { fail Problem.long_time }
  length
}

// Whether the word would be a time, and not negative, if each of its numbers were 1. parse_duration
// doesn't tell a time that's too long for a Duration from a word that isn't one.
fn looks_like_time(word: Str) -> Bool {
  var shape = ""
  for char in word.chars {
    if not char.is_digit() {
      shape.push_char(char)
    } else if not shape.ends_with("1") {
      shape.push('1')
    }
  }

  time.parse_duration(shape) is some(length) and length >= 0s
}

fn parse_cow(word: Str, herd_size: Cow) -> Cow {
  number = word.to_int() else fail Problem.bad_cow
  if not (1 <= number <= herd_size) { fail Problem.bad_cow }
  number
}

fn parse_target(word: Str) -> Target {
  if word == "primary" { return :primary }
  if word == "standby" { return :standby }

  nodes: [Node; 4] = [:controller(0), :controller(1), :controller(2), :arbiter]
  :node(nodes.first_where(node => node.label() == word) else fail Problem.bad_target)
}
