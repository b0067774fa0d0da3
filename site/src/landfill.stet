// The site, its limits and its probes, which carry over from one quarter to the next.
import unicode
import ./methane { Percent }

pub table Zone | label: Str {
  boundary     | "Boundary"
  building     | "Building"
}

// The defaults are methane's lower explosive limit, and a quarter of it.
pub data Limits { boundary: Percent = 5, building: Percent = 1.25 }

pub fn Limits.of(self, zone: Zone) -> edit Percent {
  match zone {
    :boundary => @boundary
    :building => @building
  }
}

// The name goes inside citations, where brackets and commas have meanings of their own.
pub type ProbeName = Text
  where not it.is_blank() and it.bytes.all(byte => byte is not '[' | ']' | ',' | '\n')

pub const naming_rule = "A probe needs a name, with no commas or square brackets."

pub data Probe { key id: Int, name: ProbeName, location: Text = "", zone: Zone = :boundary }

pub data Letterhead { site: Text = "", permit: Text = "", technician: Text = "" }

pub fn Letterhead.site_name(self) -> Text {
  if @site.is_blank() { "Unnamed site" } else { @site }
}

// Meters and people spell one probe as GP-4, gp 4 and GP04, and those all have the same key.
pub fn name_key(name: Str) -> Text {
  var runs = "", was_digit = false
  for char in name.lower_ascii().chars {
    if char.is_digit() != was_digit { runs.push(' ') }
    runs.push_char(if is_separator(char) { ' ' } else { char })
    was_digit = char.is_digit()
  }

  runs.words()
    .list()
    .map(run => if run.to_int() is some(number) { "{number}" } else { "{run}" })
    .join(" ")
}

fn is_separator(char: Char) -> Bool {
  char is '_' | '#'
    or char.is_space()
    or unicode.is_default_ignorable(char)
    or unicode.category(char) == :dash_punctuation
}

expect name_key("GP-04") == name_key("gp4")
expect name_key("GP-1-1") != name_key("GP-11")
expect name_key("GP-4A") != name_key("GP-4")

test "every kind of space and dash spells the same name" {
  for code in 0..0xd800 {
    char = Char(code)
    if "{char}".is_blank() or unicode.category(char).label == "Pd" {
      expect name_key("{char}GP{char}4{char}") == name_key("GP-4")
    }
  }
}
