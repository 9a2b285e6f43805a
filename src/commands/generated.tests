// What the generated histories are made of, and a plain model of their credits. There are few
// values of each, so that they often clash.

// The halves of the phrase "ab" often meet where one revision ends and the next starts.
pub table Version | text: Str? {
  both            | "b ab a"
  twice           | "abab"
  halves          | "b a"
  blank           | ""
  hidden          | none
  unexported      | none
}

// Many edits share a second, and one is far in the future.
pub table Saved | time: Str {
  early         | "2001-01-15T00:00:00Z"
  later         | "2001-01-15T00:00:01Z"
  future        | "9999-12-31T23:59:59Z"
}

pub type Name = first | second | third
pub type SmallId = Int where 1 <= it <= 3
pub type Few = Int where 0 <= it <= 4

// Returns the words of each line that history should print for "ab", by SPEC.md and NOTES.md.
pub fn expected_edits(versions: [Version], ids: [Int]) -> List<Text> {
  states = versions.map(version => version.text.map(text => text.contains("ab")))
  var lines = List<Text>()
  for i, state in states {
    seen = states[..i].filter_map(earlier => earlier)
    before: Bool? = if i == 0 { false } else { states[i - 1] }
    word = match (before, state) {
      (some(false), some(true)) => if seen.has(true) { "brought back" } else { "added" }
      (some(true), some(false)) => "removed"
      (none, some(true)) if seen.last() != true => "present by"
      (none, some(false)) if seen.last() == true => "gone by"
      else => continue
    }

    lines.push("{word} revision {ids[i]}" + if before is none { "" } else { " E{ids[i]}" })
  }

  lines
}
