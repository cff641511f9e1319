// The message that an officer sends to ask a contact for news.
import ../../src/cards { WorkCard }
import ./words

pub fn subject(works: [WorkCard]) -> Text {
  var numbers = List<Text>()
  for work in works {
    if not numbers.has(work.notice_number) { numbers.push(work.notice_number) }
  }

  "News for Notices to Mariners: {numbers.join(", ")}"
}

pub fn body(contact_name: Str, works: [WorkCard], sender: Str) -> Text {
  """
    Dear {contact_name},

    We are still warning mariners about the following.

    {works.map(work => item(work)).join("\n")}

    Please tell us the day on which the work finished, or else the day on which you now expect it to.

    With thanks,
    {sender}
    """
}

fn item(work: WorkCard) -> Text {
  line = "- {work.details.title}, {work.place} (notice {work.notice_number}): {expectation(work)}"
  first = work.silence.first_asked else return line
  "{line}. We first asked on {words.date(first)}."
}

fn expectation(work: WorkCard) -> Text {
  latest = work.dates.last() else return "no finish date given"
  verb = if latest.outcome is :missed { "was due" } else { "expected" }
  "{verb} to finish {words.date(latest.date)}"
}
