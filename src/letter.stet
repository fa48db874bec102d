// The text of a notice, as its airline reads it. It depends only on issued notices, so writing it
// again later gives the same text, apart from a first-version notice's repeats (see README.md).
import time { Date }
import ./account { Account, Notice }
import ./airline { Airline, Reference }
import ./changes
import ./meal { Source }
import ./wording

pub fn compose(airline: Airline, account: Account, notice: Notice) -> Text {
  reference = Reference { airline, number: notice.number }
  """
    MEAL NOTICE {reference}
    {body(airline, account, notice)}
    Please acknowledge {reference} by its number. It stays outstanding until you do.

    """
}

pub fn body(airline: Airline, account: Account, notice: Notice) -> Text {
  var text = """
    Airline: {airline}
    Meal:    {notice.meal.name}
    Issued:  {notice.issued}

    """
  if notice.baseline is some(number) {
    text.add("\nCHANGES FROM {Reference { airline, number }}, WHICH YOU LAST ACCEPTED\n")
    text.add(comparison(account, number, notice))
  } else {
    text.add("\nYou have not yet accepted a declaration for this meal.\n")
  }

  if notice.replaces is some(number) {
    text.add("\nCHANGES FROM {Reference { airline, number }}, WHICH YOU HAVE YET TO ACKNOWLEDGE\n")
    text.add(comparison(account, number, notice))
  }

  text.add("\nFULL DECLARATION\n{declaration(notice)}")
  gaps = notice.meal.gaps_from(notice.issued)
  if not gaps.is_empty() { text.add("\nMISSING INFORMATION\n") }
  for gap in gaps {
    text.add("{traced(gap.source)}, first needed on {gap.first_day}\n")
  }

  text
}

fn comparison(account: Account, earlier_number: Int, notice: Notice) -> Text {
  earlier = account.notice(earlier_number) else panic("a notice only refers to earlier ones")
  spans = changes.compare(earlier, notice)
  if spans.is_empty() { return "None.\n" }

  var text = ""
  for span in spans {
    text.add("{days(span.first_day, span.last_day)}\n")
    for finding in span.findings {
      for phrase in wording.change_phrases(finding.changes) { text.add("  {phrase}\n") }
      lead = if finding.adds_risk { "due to" } else { "previously due to" }
      for cause in finding.causes { text.add("    {lead} {traced(cause)}\n") }
    }
  }

  text
}

fn declaration(notice: Notice) -> Text {
  periods = notice.schedule.periods
  var text = ""
  for index, period in periods {
    last_day = periods.get(index + 1)?.start.plus_days(-1)
    text.add("{days(period.start, last_day)}\n  {wording.label(period.declaration)}\n")
  }

  text
}

fn days(first: Date, last: Date?) -> Text {
  end = last else return "From {first}"
  if first == end { "On {first}" } else { "{first} to {end}" }
}

fn traced(source: Source) -> Text {
  name = wording.source_name(source)
  if source.routes.is_empty() { name } else { "{name} in {source.routes.join("; ")}" }
}
