// The parts of a name that's written as git writes it: "Ann Lee <ann@example.com>".

// What comes before the address, or the address if nothing does.
pub fn title_in(text: Str) -> Str {
  (before, _) = text.cut('<')
  if before.is_blank() { address_in(text) else text } else { before.trim() }
}

// What's in the angle brackets, or all of a text that has none.
pub fn inside_brackets(text: Str) -> Str {
  (_, after) = text.cut('<')
  (inside, _) = (after else text).cut('>')
  inside.trim()
}

pub fn address_in(text: Str) -> Str? {
  address = inside_brackets(text)
  if address.has('@') and not address.has(' ') { address } else { none }
}

expect title_in("Ann Lee <ann@x.example>") == "Ann Lee"
expect title_in("<ann@x.example>") == "ann@x.example"
expect address_in("Ann Lee <ann@x.example>") == "ann@x.example"
expect address_in("ann@x.example") == "ann@x.example"
expect address_in("Ann <>") is none
