// Scripts for the tests. Each random kind is made to reach one sort of trouble:
//
//   stormy   late renewals, and every way for a boost to end   rules 1 to 3, 5 to 7, 9 and 10
//   crowded  several things in one millisecond                 rules 3, 5 to 7 and 10
//   tangled  chains that keep changing, and every kind of gap  rules 3 and 6
//   calm     crashes, on a network that loses nothing          rule 4
//   steady   no faults, and no help from renewals or expiries  rule 4
//   patchy   links that fail and recover                       rule 4
//
// `mixed` gives the processes of any of them timings of their own. The rules are NOTES.md's.
import random
import ./parser
import ./script { Script, Timing }

// Reads a script that's written on one line, with a semicolon for each line end.
pub fn script_of(lines: Str) -> Script { parser.parse(lines.replace(";", "\n")) }

// How many processes a random script has.
pub const population = 5

// Delays of up to a lease, so that many renewals are late.
pub fn stormy_script(seed: Int) -> Script {
  random_script(seed, "lease 30 renew 8\nnetwork delay 1..30 loss 20%", :crashes_and_links, 35)
}

// Times are so short that expiries, renewals and withdrawals often fall in the same millisecond.
pub fn crowded_script(seed: Int) -> Script {
  random_script(seed, "lease 5 renew 2\nnetwork delay 1..4 loss 20%", :crashes_and_links, 6)
}

// Requests keep ending and the tabs are alike, so an event often changes a chain and not what's
// due. Renewals are further apart than a lease, so a loan that has ended isn't soon replaced.
pub fn tangled_script(seed: Int) -> Script {
  var rng = random.new(seed), open = List<Int>(), now = 0
  var text = "lease 40 renew 50\nnetwork delay 1..12 loss 10%\nseed {seed}\n"
  for number in 0..population { text.add("tab p{number} hidden 1 visible 9\n") }
  for count in 0..80 {
    now += rng.below(6)
    (one, other) = (rng.below(population), rng.below(population))
    match rng.below(20) {
      0 => text.add("at {now} crash p{one}\nat {now} restart p{one}\n")
      1..=3 => text.add("at {now} switch p{one}\n")
      4..=11 if open.size > 6 => {
        ending = "at {now} {if one < 3 { "reply" } else { "cancel" }} r"
        longer = "{text}{ending}{open.swap_remove(rng.below(open.size))}\n"
        _ = parser.parse(longer) catch _ { continue }  // Its waiter may have crashed.
        text = longer
      }
      else => {
        text.add("at {now} request r{count} p{one} -> p{other}\n")
        open.push(count)
      }
    }
  }

  parser.parse(text)
}

// Processes crash, but every message arrives, and each pause outlasts a lease.
pub fn calm_script(seed: Int) -> Script {
  random_script(seed, "lease 30 renew 8\nnetwork delay 1..5", :crashes, 70)
}

// Nothing goes wrong, and the run is over before any loan is renewed or expires.
pub fn steady_script(seed: Int) -> Script {
  random_script(seed, "lease 9000 renew 8000\nnetwork delay 1..5", :nothing, 50)
}

// Links fail and recover, on a network that otherwise loses nothing.
pub fn patchy_script(seed: Int) -> Script {
  random_script(seed, "lease 45 renew 8\nnetwork delay 1..5", :crashes_and_links, 70)
}

// Gives most processes timings of their own, from far shorter than the script's to thrice as long.
pub fn mixed(take script: Script) -> Script {
  var rng = random.new(script.seed)
  usual = script.timing
  for edit member in script.members {
    if rng.below(4) == 0 { continue }
    member.timing = Timing {
      lease: rng.between(1, usual.lease * rng.between(1, 3)),
      renewal: rng.between(1, usual.renewal * 3),
    }
  }

  script
}

// What may go wrong in a random script, and how many of its kinds of event that takes.
table Mishaps       | kinds: Int {
  nothing           | 8
  crashes           | 11
  crashes_and_links | 14
}

// A link may lose everything, hold messages for longer than a lease, or be slow and lossy at once.
const link_faults: List<Text> = ["loss 100%", "delay 90", "delay 1..70", "delay 10..25 loss 50%"]

// Returns a script whose requests form chains, diamonds and circles. It has bursts of events, some
// in the same millisecond, and quiet spells of `pause` ms.
fn random_script(seed: Int, settings: Str, mishaps: Mishaps, pause: Int) -> Script {
  var rng = random.new(seed), text = "{settings}\nseed {seed}\n", now = 0
  for number in 0..population {
    text.add("tab p{number} hidden {rng.below(4)} visible {rng.between(2, 9)}\n")
  }

  var faulty = List<Text>()
  for count in 0..60 {
    is_pause = rng.below(10) == 0
    if is_pause and rng.below(3) > 0 {
      // The links recover, after they have had time to starve some loans.
      now += if faulty.is_empty() { 0 } else { rng.below(pause) }
      while faulty.pop() is some(link) { text.add("at {now} link {link}\n") }
    }

    now += if is_pause { pause } else { rng.below(4) }
    (one, other) = (rng.below(population), rng.below(population))
    recent = max(count - rng.below(15), 0)
    event = match rng.below(mishaps.kinds) {
      0..=3 => "request r{count} p{one} -> p{other}"
      4 => "reply r{recent}"
      5 => "cancel r{recent}"
      6 | 7 => "switch p{one}"
      8 => "crash p{one}"
      9 | 10 => "restart p{one}"
      else => {
        faulty.push("p{one} -> p{other}")
        "link p{one} -> p{other} {link_faults[rng.below(link_faults.size)]}"
      }
    }

    // An impossible event, such as a reply to no request, is left out.
    longer = "{text}at {now} {event}\n"
    _ = parser.parse(longer) catch _ { continue }
    text = longer
  }

  parser.parse("{text}at {now + pause + 1} end")
}
