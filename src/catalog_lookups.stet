// Answers the questions that stations ask about an album as it is now.
part of catalog

// ## Page numbers

// Pages count from 1.
pub data PagePosition { page: Size, total: Size }

pub fn Catalog.position(self, label: Str) -> PagePosition fails Refusal {
  if not @issued(@image(label).original_label()).counts_as_page() { fail :withdrawn }
  PagePosition { page: @page_number(label), total: @page_count(spelling.album_of(label)) }
}

// Counts the pages of a label's album, up to its own.
fn Catalog.page_number(self, label: Str) -> Size {
  @pages_in(spelling.album_of(label)).through(label).count()
}

fn Catalog.page_count(self, album: Str) -> Size { @pages_in(album).count() }

// Returns the latest standing take of the page with that number.
pub fn Catalog.page(self, album: Album, number: Size) -> Text fails Refusal {
  if not @has_album(album) { fail :unknown_album }
  if not 1 <= number <= @page_count(album) { fail :no_page }
  original = @find_page(album, number)
  first_label(@standing_retakes(@issued(original)).reversed()) else original
}

fn Catalog.has_album(self, album: Str) -> Bool {
  @images.count_prefix(spelling.album_container(album)) > 0
}

// Returns a page's original. The store can count the rows before a key quickly, but can't skip to
// the nth row, so this halves the range of labels that the page may have.
fn Catalog.find_page(self, album: Str, number: Size) -> Text {
  var low = first_page(@pages_in(album)), high = first_page(@pages_in(album).reversed())
  while low != high {
    middle = halfway(low, high)
    if @pages_in(album).before(middle).count() < number {
      low = first_page(@pages_in(album).from(middle))
    } else {
      high = first_page(@pages_in(album).before(middle).reversed())
    }
  }

  low
}

fn first_page(take walk: ImageWalk) -> Text { first_label(walk) else panic("the range has a page") }

// Returns a text that sorts after `low`, and no later than `high`. No label begins with another, so
// there's a byte at which they differ.
fn halfway(low: Str, high: Str) -> Text {
  shared = low.common_prefix(high)
  "{shared}{Char((low[shared.size] + high[shared.size] + 1) / 2)}"
}

// ## Lists

// This keeps a reply within one datagram.
pub type ListSize = Int where 1 <= it <= 100

// A label that's withdrawn has no page, even if another take of its side stands.
pub data Entry { label: Text, page: Size? }

pub data Excerpt { entries: List<Entry>, has_more: Bool }

// Returns the labels that follow `after`, or else the album's first ones.
pub fn Catalog.list(self, album: Album, after: Text?, count: ListSize) -> Excerpt fails Refusal {
  if not @has_album(album) { fail :unknown_album }
  container = spelling.album_container(album)
  if after is some(label) and not (@images.has(label) and label.starts_with(container)) {
    fail :unknown_label
  }

  labels = @images.all().with_prefix(container).after(after).limit(count + 1).keys()
  entries = labels.first_items(count).map(label => @entry(label))
  Excerpt { entries, has_more: labels.size > count }
}

fn Catalog.entry(self, label: Str) -> Entry {
  Entry { label, page: if @issued(label).stands() { @page_number(label) } else { none } }
}

// ## Neighbors

// Each neighbor is given by its first standing label, and is none at that end of the album.
pub data Neighbors { previous: Text?, next: Text? }

// Goes in reading order, so into and out of the items that hold others. An item that has no page of
// its own is skipped.
pub fn Catalog.neighbors(self, label: Str) -> Neighbors fails Refusal {
  name = @image(label).item
  album = spelling.album_of(name)
  page_before = first_label(@pages_in(album).before(name).reversed())
  Neighbors {
    previous: if page_before is some(page) {
      @first_standing_from(album, @issued(page).item)
    } else {
      none
    },
    next: @first_standing_from(album, spelling.item_container(name)),
  }
}

// `start` is where an item's own labels, or its contents, begin.
fn Catalog.first_standing_from(self, album: Str, start: Str) -> Text? {
  original = try first_label(@pages_in(album).from(start))
  image = @issued(original)
  if image.stands() { return original }
  first_label(@standing_retakes(image)) else panic("a page has a take that stands")
}

// ## Walks

type ImageWalk = store.Iter<Text, Image, store.InMemory, store.ByIndex<Text>>

// The original of each of an album's pages, in reading order.
fn Catalog.pages_in(self, album: Str) -> ImageWalk {
  @images.all_with_key(it => it.pages_of_album, album)
}

// The retakes of `image`'s side that stand, from the earliest.
fn Catalog.standing_retakes(self, image: Image) -> ImageWalk {
  @images.all_with_key(it => it.standing_retakes, spelling.page_name(image.item, image.side))
}

fn first_label(take walk: ImageWalk) -> Text? { (try walk.next()).key() }
