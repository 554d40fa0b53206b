// Names of stations, regions, columns, teams, observers and sources.

pub const max_name_size = 64

// A name is kept in lower case, so that "Photo-7" can't pass for a source other than "photo-7".
pub type Name = Text where is_name(it)

fn is_name(text: Str) -> Bool {
  1 <= text.size <= max_name_size
    and text.bytes.all(byte => byte is 'a'..='z' | '0'..='9' | '-' | '_' | '.')
}

pub fn parse(text: Str) -> Name? { Name.of(text.lower_ascii()) }

expect parse("Photo-7") == "photo-7"
expect parse(each("", "a b", "a=b", "kofí")) is none
expect parse("a".repeat(64)) is not none and parse("a".repeat(65)) is none
