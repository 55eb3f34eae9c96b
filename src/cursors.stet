// Which list of samples a reader wants, and the cursors that only that list takes.
import codec
import error
import json { Json }
import sha256
import server/http
import ./geometry { Meters }
import ./names { Name }

// The samples that a reader wants. Both depths are inclusive.
pub data Selection is http.Query { type: Name, from_m: Meters? = none, to_m: Meters? = none }
  where from_m is not some(from) or from <= (to_m else from),
    "must not have from_m deeper than to_m"

// With no hole, it's all of them.
pub type Source = holes(List<Name>) | splice(Text)

// The order of the holes, and any repeats, make no difference to the list.
pub fn Source.of_holes(names: [Name]) -> Source { :holes(Set.of(names).keys().sorted()) }

// All that decides which samples are in a list, and their order. It's what a query means, so it's
// the same however that's written.
pub data SampleList is Json {
  source: Source,
  scale: Text,
  wanted: Selection,
  is_withdrawn: Bool = false,
}

// A cursor is the id of the last sample sent, and a checksum of that id and the list. It catches
// slips and needs no secret, since a reader may see every sample anyway.
pub fn SampleList.cursor_after(self, id: Str) -> Text {
  checksum = sha256.sha256(json.encode(self) + id)
  "{id}.{codec.hex(checksum[..12])}"
}

// Returns the id of the sample that the cursor comes after.
pub fn SampleList.last_sent(self, cursor: Str) -> Str {
  id = cursor.cut('.').0
  if cursor != @cursor_after(id) { fail bad_cursor() }
  id
}

pub fn bad_cursor() -> error.Error {
  error.bad_request("that isn't a cursor of this list", code: "bad_cursor")
}
