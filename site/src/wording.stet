// How figures and the forecast are put into words.
import locale
import time { Date }
import ../../share/visit { Visit, with_way }
import ../../src/reports { Report, StopReport, StretchReport }

pub fn liters(count: Int) -> Text { "{count.with_commas()} L" }

// This suits a long sentence, where a lone "L" could end up on the next line.
fn in_full(count: Int) -> Text { count.with_noun("liter", "liters") }

// `balance` is what a village has given, less its share.
pub fn standing(balance: Int) -> Text {
  if balance == 0 { return "Even" }
  "{liters(balance.abs())} {if balance < 0 { "behind" } else { "ahead" }}"
}

// This gives "Tue, Mar 9".
pub fn short_day(day: Date) -> Text {
  "{locale.date(day, :short_weekday)}, {locale.date(day, :month_and_day)}"
}

pub fn stop_name(stop: StopReport) -> Text { with_way(stop.name, stop.shown_way) }

fn between(stretch: StretchReport) -> Text {
  with_way("between {stretch.from} and {stretch.to}", stretch.shown_way)
}

// Names a stop's drafts on the device. One going up has just its village's id, so that what was
// typed before there was a way down still comes back.
pub fn stop_key(visit: Visit) -> Text {
  if visit.way is :up { visit.village_id } else { "{visit.village_id} down" }
}

pub type Tone = enough | short | closed
pub data Verdict { tone: Tone, headline: Text, detail: Text }

pub fn verdict(report: Report) -> Verdict {
  match (report.status, report.first_short) {
    (:open, some(at)) => shortage(report, at)
    (:open, none) => Verdict {
      tone: :enough,
      headline: "There's enough fuel for the whole round.",
      detail: "If every pledge is kept, the boat gets home with {liters(report.stretches.last()?.passage.left else 0)} to spare.",
    }
    (:finished, _) => Verdict {
      tone: :closed,
      headline: "This round is finished.",
      detail: "The villages gave {liters(report.received)} toward the {liters(report.needed)} that it needed.",
    }
    (:canceled, _) => Verdict {
      tone: :closed,
      headline: "This round was canceled.",
      detail: "Nobody needs to keep fuel for it.",
    }
  }
}

fn shortage(report: Report, at: Int) -> Verdict {
  StretchReport { from, needed, passage, .. } = report.stretches[at]
  capacity = report.plan.capacity
  var detail = if needed > capacity {
    "That stretch needs {in_full(needed)}, and the boat holds only {in_full(capacity)}."
  } else {
    "It would leave {from} with {in_full(passage.aboard)}, and that stretch needs {in_full(needed)}."
  }

  if report.stops.get(at)?.is_passed == true {
    detail += " The boat is already past there, so check that all the fuel it took on is marked."
    if report.next_short is some(next) {
      ahead = report.stretches[next]
      detail += " Still ahead, it would run {liters(ahead.passage.missing)} short {between(ahead)}."
    }
  }

  headline: Text = "The boat would run short {between(report.stretches[at])}."
  Verdict { tone: :short, headline, detail }
}

// What a village would give at this stop if it agreed to what it's asked.
pub fn hoped_for(stop: StopReport) -> Int { (stop.pledge?.offer.liters else 0) + stop.asked }

// This is short enough to send as a text, or to read out over the radio.
pub fn request(round_name: Str, stop: StopReport) -> Text {
  way = if stop.shown_way is some(shown) { " for the boat {shown.label}" } else { "" }
  when = if stop.day is some(day) { " on {short_day(day)}" } else { "" }
  "{round_name}: the boat is short of fuel. Could {stop.name} have {in_full(hoped_for(stop))} in all waiting{way}{when}? Thank you."
}
