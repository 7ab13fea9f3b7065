// Reads a saved guest book a part at a time, so that damage to one part costs no other.
import json
import ./guest_book { Award, Book, Sheet }

const max_torn_out = 1_000_000_000

// A book's parts as they were found. Each that couldn't be read is none.
data Remains { sheets: List<Sheet?>, torn_out: Int?, awards: List<Award?> }

// Text that can't be read at all gives a blank book, which got wet.
pub fn read(text: Str) -> Book {
  // No text gives a book with a figure that's too large to draw, or to count on from.
  claim result.sheets.all(sheet => sheet.is_sound()) and result.torn_out <= 1_000_000_000

  // A sound book is read as a whole, so Stet goes on checking that its type fits what's saved.
  whole = some(json.decode_strict<Book>(text)) catch _ { none }
  if whole is some(book)
      and book.sheets.all(it => it.is_sound())
      and book.torn_out <= max_torn_out {
    return book
  }

  salvage(remains_of(text) catch _ { return Book { got_wet: true } })
}

fn salvage(found: Remains) -> Book {
  // Each sound sheet and each award that could be read is kept, in order, and nothing else is.
  claim result.sheets == found.sheets.filter_map(it => it).filter(sheet => sheet.is_sound())
  claim result.awards == found.awards.filter_map(it => it)
  claim result.torn_out
    == if found.torn_out is some(count) and 0 <= count <= 1_000_000_000 { count } else { 0 }

  // The player is told just when something was lost.
  claim result.got_wet
    == not (found.sheets.all(it => it is some(sheet) and sheet.is_sound())
      and found.awards.all(it => it is not none)
      and found.torn_out == result.torn_out)

  sheets = found.sheets.filter_map(it => it).filter(sheet => sheet.is_sound())
  awards = found.awards.filter_map(it => it)
  torn_out = if found.torn_out is some(count) and 0 <= count <= max_torn_out { count } else { 0 }
  got_wet =
    sheets.size < found.sheets.size or awards.size < found.awards.size or found.torn_out != torn_out
  Book { sheets, torn_out, awards, got_wet }
}

fn remains_of(text: Str) -> Remains {
  // A repeated name or too deep a nest then spoils only the part that it's in.
  doc = json.parse_with(text, json.Options { allow_duplicates: true, keep_deeper_raw: true })
  is_whole = ["sheets", "torn_out", "awards"].all(name => doc.root().get(name) is not none)
  var found = Remains { sheets: [], torn_out: 0, awards: [] }
  for member in doc.root().entries() {
    match member.name {
      "sheets" => found.sheets.append(parts_of(member.value, sheet_of))
      "awards" => found.awards.append(parts_of(member.value, award_of))
      "torn_out" => found.torn_out = member.value.as_int()
      // A strange name may be what's left of one that's missing.
      else => if not is_whole { found.sheets.push(none) }
    }
  }

  found
}

// Something that isn't a list counts as one part that can't be read.
fn parts_of<T: Owned>(list: json.Node, part_of: fn(json.Node) -> T?) -> List<T?> {
  items = list.as_list() else return [none]
  items.map(item => part_of(item))
}

fn award_of(item: json.Node) -> Award? {
  some(item.decode<Award>()) catch _ { none }
}

// Pours that can't be read cost the sheet only its replay.
fn sheet_of(item: json.Node) -> Sheet? {
  some(item.decode<Sheet>()) catch _ {
    json.try_decode<Sheet>(without_pours(item) catch _ { return none })
  }
}

fn without_pours(sheet: json.Node) -> Text {
  var kept = List<Text>()
  for member in sheet.entries() {
    if member.name != "pours" { kept.push("{json.quote(member.name)}:{member.value.json()}") }
  }

  "\{{kept.join(",")}}"
}
