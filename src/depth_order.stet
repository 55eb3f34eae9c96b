// Merges the samples of many cores into one list in order of depth, a page at a time.
import ./cursors
import ./geometry { CoreId, Meters, Point }
import ./lookups { KnownScale }
import ./paging { Listing, Paging }
import ./sample_list { SampleList }
import ./samples { SampleView }
import ./state { State }

// A sample's rank in the list. Within a core, this is the order of the samples' indexes, because no
// scale reverses a core.
data Rank { depth: Meters, core: CoreId, point: Point, id: Text }
Rank is Ordered

// A page ends early once its values, and the reasons for withdrawing them, have this much text.
const max_page_text = 2_000_000

pub fn page(state: State, list: SampleList, paging: Paging) -> Listing<SampleView> {
  // One more than fits shows whether there's another page.
  ranks = first_ranks(state, list, rank_at(state, list, paging.cursor), paging.limit + 1)
  items = views_that_fit(state, list.scale, ranks.first_items(paging.limit))
  if items.size == ranks.size { return Listing { items, next: none } }
  next = items.last().map(last => cursors.after(list, last.id))
  Listing { items, next }
}

// The rank of the last sample that was sent, or none on the first page. A sample's rank is the same
// whenever it's worked out, even once it's withdrawn.
fn rank_at(state: State, list: SampleList, cursor: Str) -> Rank? {
  if cursor == "" { return none }
  id = cursors.last_sent(list, cursor)
  sample = state.samples.get(id) else fail cursors.bad_cursor()
  Rank { depth: list.scale.depth_of(state, sample), core: sample.core, point: sample.point, id }
}

// Returns the first `count` ranks past `after`, in order. The windows are sorted by their tops, so
// it only has to open those that begin above the last of them.
fn first_ranks(state: State, list: SampleList, after: Rank?, count: Int) -> List<Rank> {
  var kept = Heap<Rank>()  // with the last rank on top
  for window in list.windows_from(after?.depth) {
    if kept.size == count and kept.peek() is some(last) and last.depth < window.top { break }
    placed = list.scale.place(state, window.id, lookups.referenced_core(state, window.id))
    start = placed.first_point_from(window.top) else continue
    in_core = state.samples
      .all_by(it => if list.is_withdrawn { it.withdrawn } else { it.standing })
      .under((window.id, list.wanted.type))
    for row in in_core.from((window.id, list.wanted.type, start)) {
      point = row.value().point
      rank = Rank { depth: placed.depth_of(point), core: window.id, point, id: row.key() }
      if rank.depth > window.bottom { break }
      if kept.size == count and kept.peek() is some(last) and last < rank { break }
      if after is some(sent) and rank <= sent { continue }
      kept.push(rank, (a, b) => a > b)
      if kept.size > count { _ = kept.pop((a, b) => a > b) }
    }
  }

  kept.unordered().sorted()
}

fn views_that_fit(state: State, scale: KnownScale, ranks: [Rank]) -> List<SampleView> {
  var views = List<SampleView>(), text_size = 0
  for rank in ranks {
    if text_size >= max_page_text { break }
    sample = state.samples.get(rank.id) else panic("the index had this sample")
    if sample.value is :text(text) { text_size += text.size }
    if sample.withdrawal is some(withdrawal) { text_size += withdrawal.reason.size }
    views.push(samples.view(rank.id, sample, rank.depth, scale.lists(state, rank.core)))
  }

  views
}
