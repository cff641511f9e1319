// Words that the server's messages and the page both use.

// What to call the number or address for a request by phone or by email.
pub fn reach_noun(is_by_phone: Bool) -> Str {
  if is_by_phone { "phone number" } else { "email address" }
}
