// What revising a scale has in common with revising a splice. An item is one core's ties, or a
// piece. A scale or a splice with no base is a revision of one with no items.
import error
import ./batches
import ./geometry { CoreId }
import ./names { Name }
import ./refusals

// Returns the base's items that are neither replaced nor dropped. `sent` has the core of each item
// that was sent.
pub fn inherited<T: Owned + Copy + Equal>(
  base: [T],
  sent: [CoreId],
  without: [CoreId],
  core_of: pure fn(T) -> CoreId,
) -> List<T> {
  claim if succeeds {
    every item: T {
      result.has(item)
        == (base.has(item) and not sent.has(core_of(item)) and not without.has(core_of(item)))
    }
  }

  listed = Set.of(base.map(item => core_of(item)))
  replaced = Set.of(sent)
  for i, core in without {
    if not listed.has(core) or replaced.has(core) {
      e = error.bad_request("must be a core that the base lists, and that isn't also sent")
      fail error.with_field(e, "without[{i}]")
    }
  }

  dropped = Set.of(without)
  base.filter(item => not replaced.has(core_of(item)) and not dropped.has(core_of(item)))
}

// The request's list of items. A revision checks those as one list with the inherited ones, which
// come after them.
pub data Sent { field: Text, count: Size }

// Call this ahead of the change. With no base, what's sent is the whole list, so a wrong size is a
// fault in the body alone, and those are reported first.
pub fn Sent.checked(field: Str, count: Size, based_on: Name?) -> Sent {
  sent = Sent { field, count }
  if based_on is none { sent.check_size(inherited_count: 0) }
  sent
}

pub fn Sent.check_size(self, inherited_count: Size) {
  batches.check_size(@field, @count + inherited_count)
}

// Says that item i of that whole list, which is of this core, is at fault.
pub fn Sent.blame(self, e: error.Error, i: Size, core: CoreId) -> error.Error {
  if i < @count { return error.with_field(e, "{@field}[{i}]") }
  refusals.with_detail(error.with_field(e, "based_on"), core.label())
}
