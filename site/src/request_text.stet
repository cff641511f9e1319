// The message that an officer sends to ask a contact for news.
import ../../src/cards { ContactCard, WorkCard }
import ./words

pub fn subject(works: [WorkCard]) -> Text {
  var numbers = List<Text>()
  for work in works {
    if not numbers.has(work.notice_number) { numbers.push(work.notice_number) }
  }

  "News for Notices to Mariners: {numbers.join(", ")}"
}

pub fn body(contact: ContactCard, works: [WorkCard], sender: Str) -> Text {
  """
    Dear {contact.name},

    We are still warning mariners about the following.

    {works.map(work => item(work, contact.id)).join("\n")}

    Please tell us the day on which the work finished, or else the day on which you now expect it to.

    With thanks,
    {sender}
    """
}

fn item(work: WorkCard, contact_id: Str) -> Text {
  claim result.ends_with(".")

  line = "- {work.details.title}, {work.place} (notice {work.notice_number}): {expectation(work)}."
  first = work.silence.first_asked else return line
  asked = "{line} We first asked on {words.date(first)}"
  if contact_id == work.details.contact_id { return "{asked}." }
  "{asked}, and {work.contact_name} ({work.organization}) hasn't answered."
}

fn expectation(work: WorkCard) -> Text {
  latest = work.dates.last() else return "no finish date given"
  verb = if latest.outcome is :missed { "was due" } else { "expected" }
  "{verb} to finish {words.date(latest.date)}{words.whose(latest)}"
}
