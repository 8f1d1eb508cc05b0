// What components, products, locations and customers may be called. Names appear in paths, and have
// one spelling each.

pub type Name = Text where is_name(it), "must be 1 to 64 lowercase letters, digits, - or _"

fn is_name(text: Str) -> Bool {
  1 <= text.size <= 64 and text.bytes.all(byte => byte is 'a'..='z' | '0'..='9' | '-' | '_')
}

pub type Names = List<Name>
  where 1 <= it.size <= 100 and Set.of(it).size == it.size, "must be 1 to 100 different names"
