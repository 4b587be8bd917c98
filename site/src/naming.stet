// Which names a server can be given, and which the page suggests next.
import ./hall { Hall }

const max_name_length = 20
const name_letters = ascii_set_where(c => c is 'a'..='z' | '0'..='9' | '-' | '.' | '_')

// Names are host names, so "DB-01" is the same machine as "db-01".
pub fn host_name(typed: Str) -> Text { typed.trim().lower_ascii() }

// Why a server can't be given this name, whether it's new or is being renamed.
pub fn problem_with(name: Str, hall: Hall) -> Text? {
  if name.is_empty() { return "Give the server a name." }
  if not name.bytes.all(c => name_letters.has(c)) {
    return "Use only the letters a to z, digits, dots, hyphens and underscores."
  }

  if name.size > max_name_length { return "Use at most {max_name_length} characters." }
  if hall.has_name(name) { return "There's already a machine called {name}." }
  none
}

// The name itself if it's free and isn't reserved, and otherwise the next such name in its series.
pub fn free_name(name: Str, hall: Hall) -> Text {
  claim not hall.has_name(result)

  // A server that's given this name comes under no mark that was meant for another.
  claim hall.machines.all(it => not it.server.apart_from.has(result))

  if is_unused(name, hall) { return name }
  (stem, digits) = split_number(name)
  var number = digits.to_int() else 1
  loop {
    number += 1
    ending = if digits.is_empty() { "-{number}" } else { number.zero_pad(digits.size) }
    candidate = "{stem.first_bytes(max_name_length - ending.size)}{ending}"
    if is_unused(candidate, hall) { return candidate }
  }
}

fn is_unused(name: Str, hall: Hall) -> Bool {
  not hall.has_name(name) and not hall.is_reserved(name)
}

// Only the last six digits are counted, so that a long serial number can't overflow.
fn split_number(name: Str) -> (Str, Str) {
  var at = name.size
  while at > 0 and name.size - at < 6 and name[at - 1].is_digit() { at -= 1 }
  (name[..at], name[at..])
}
