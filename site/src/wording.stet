// How figures and the forecast are put into words.
import locale
import time { Date }
import ../../src/reports { Report }

pub fn liters(count: Int) -> Text { "{count.with_commas()} L" }

// This gives "Tue, Mar 9".
pub fn short_day(day: Date) -> Text {
  "{locale.date(day, :short_weekday)}, {locale.date(day, :month_and_day)}"
}

pub data Verdict { headline: Text, detail: Text }

pub fn verdict(report: Report) -> Verdict {
  at = report.first_short else {
    spare = report.stretches.last()?.passage.left else 0
    return Verdict {
      headline: "There's enough fuel for the whole round.",
      detail: "If every pledge is kept, the boat gets home with {liters(spare)} to spare.",
    }
  }

  short = report.stretches[at]
  Verdict {
    headline: "The boat would run short between {short.from} and {short.to}.",
    detail: if short.needed > report.plan.capacity {
      "That stretch needs {liters(short.needed)}, and the boat holds only {liters(report.plan.capacity)}."
    } else {
      "It would leave {short.from} with {liters(short.passage.aboard)}, and that stretch needs {liters(short.needed)}."
    },
  }
}
