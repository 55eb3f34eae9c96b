// Merges the samples of many cores into one list in order of depth, a page at a time.
import ./cursors { SampleList }
import ./geometry { CoreId, Meters, Spot }
import ./lookups { KnownScale }
import ./paging { Listing, Paging }
import ./samples { SampleView }
import ./state { State }

// The part of a core to take samples from. Both depths are inclusive.
pub data Window { id: CoreId, top: Meters, bottom: Meters }

// A sample's rank in the list. Within a core, this is the order of the samples' indexes, because no
// scale reverses a core.
data Rank { depth: Meters, core: CoreId, spot: Spot, id: Text }
Rank is Ordered

// A page ends early once its values, and the reasons for withdrawing them, have this much text.
const max_page_text = 2_000_000

// The windows are those of the list's source.
pub fn page(
  state: State,
  list: SampleList,
  take windows: List<Window>,
  paging: Paging,
) -> Listing<SampleView> {
  (scale, wanted) = (lookups.scale_named(state, list.scale), list.wanted)
  _ = lookups.type_named(state, wanted.type)
  after = if paging.cursor == "" {
    none
  } else {
    some(rank_of(state, scale, list.last_sent(paging.cursor)))
  }

  for edit window in windows {
    if wanted.from_m is some(from) { window.top = max(window.top, from) }
    if wanted.to_m is some(to) { window.bottom = min(window.bottom, to) }
    if after is some(last) { window.top = max(window.top, last.depth) }
  }

  windows.retain(window => window.top <= window.bottom)
  windows.sort_by(window => window.top)

  // One more than fits shows whether there's another page.
  ranks = first_ranks(state, scale, windows, list, after, paging.limit + 1)
  var items = List<SampleView>(), text_size = 0
  for rank in ranks {
    if items.size == paging.limit or text_size >= max_page_text {
      return Listing { items, next: items.last().map(last => list.cursor_after(last.id)) }
    }

    sample = state.samples.get(rank.id) else panic("the index had this sample")
    if sample.value is :text(text) { text_size += text.size }
    if sample.withdrawal is some(withdrawal) { text_size += withdrawal.reason.size }
    items.push(samples.view(rank.id, sample, rank.depth, scale.lists(state, rank.core)))
  }

  Listing { items, next: none }
}

// A sample's rank is the same whenever it's worked out, even once it's withdrawn.
fn rank_of(state: State, scale: KnownScale, id: Str) -> Rank {
  sample = state.samples.get(id) else fail cursors.bad_cursor()
  Rank { depth: scale.depth_of(state, sample), core: sample.core, spot: sample.spot, id }
}

// Returns the first `count` ranks past `after`, in order. The windows are sorted by their tops, so
// it only has to open those that begin above the last of them.
fn first_ranks(
  state: State,
  scale: KnownScale,
  windows: [Window],
  list: SampleList,
  after: Rank?,
  count: Int,
) -> List<Rank> {
  var kept = Heap<Rank>()  // with the last rank on top
  for window in windows {
    if kept.size == count and kept.peek() is some(last) and last.depth < window.top { break }
    placed = scale.place(state, window.id, lookups.referenced_core(state, window.id))
    start = placed.first_spot_from(window.top) else continue
    in_core = state.samples
      .all_by(it => if list.is_withdrawn { it.withdrawn } else { it.standing })
      .under((window.id, list.wanted.type))
    for row in in_core.from((window.id, list.wanted.type, start)) {
      spot = row.value().spot
      rank = Rank { depth: placed.depth_of(spot), core: window.id, spot, id: row.key() }
      if rank.depth > window.bottom { break }
      if kept.size == count and kept.peek() is some(last) and last < rank { break }
      if after is some(sent) and rank <= sent { continue }
      kept.push(rank, (a, b) => a > b)
      if kept.size > count { _ = kept.pop((a, b) => a > b) }
    }
  }

  kept.unordered().sorted()
}
