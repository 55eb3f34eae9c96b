// The cursors of a list of samples, which no other list takes. A reader may hold one for good, so
// their form has to stay as it is.
import codec
import error
import sha256
import ./sample_list { SampleList }

// A cursor is the id of the last sample sent, and a checksum of that id and the list. It catches
// slips and needs no secret, since a reader may see every sample anyway.
pub fn after(list: SampleList, id: Str) -> Text {
  checksum = sha256.sha256(list.identity() + id)
  "{id}.{codec.hex(checksum[..12])}"
}

// Returns the id of the sample that the cursor comes after.
pub fn last_sent(list: SampleList, cursor: Str) -> Str {
  id = cursor.cut('.').0
  if cursor != after(list, id) { fail bad_cursor() }
  id
}

pub fn bad_cursor() -> error.Error {
  error.bad_request("that isn't a cursor of this list", code: "bad_cursor")
}
