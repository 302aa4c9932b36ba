// Answers the questions that stations ask about an album as it is now.
part of catalog

// ## Page numbers

// Pages count from 1.
pub data PagePosition { page: Size, total: Size }

pub fn Catalog.position(self, label: Str) -> PagePosition fails Refusal {
  claim (fails :unknown_label) == not @has_label(label)
  claim if @is_valid() and @has_label(label) {
    if @is_page(label) { succeeds } else { fails :withdrawn }
  }

  claim if succeeds and @has_valid_counts() {
    result.page == @number_of(label)
      and result.total == @count_pages(spelling.album_of(label), _ => true)
  }

  proof if @is_valid() and @images.row(label) is some(image) {
    side_has_original(self, label, image.original_label())
  }

  if not @image_or_panic(@image_or_refuse(label).original_label()).counts_as_page() {
    fail :withdrawn
  }

  PagePosition { page: @page_number(label), total: @page_count(spelling.album_of(label)) }
}

// `label` has to be a take of a page.
fn Catalog.page_number(self, label: Str) -> Size {
  claim if @has_valid_counts() and @is_page(label) { result == @number_of(label) }

  original = @image_or_panic(label).original_label()
  proof if @is_valid() and @is_page(label) {
    side_has_original(self, label, original)
    takes_share_a_number(self, original, label)
    page_counts_itself(self, original, spelling.album_of(label))
  }

  @pages_before(spelling.album_of(label), original) + 1
}

fn Catalog.pages_before(self, album: Str, text: Str) -> Size {
  claim if @has_valid_counts() {
    result == @count_pages(album, original => original.less(text))
  }

  pages = @pages_in(album).before(text)
  proof if @is_valid() {
    walk_counts_pages(self, pages.plan.rows, album, original => original.less(text))
  }

  pages.count()
}

fn Catalog.page_count(self, album: Str) -> Size {
  claim if @has_valid_counts() { result == @count_pages(album, _ => true) }

  pages = @pages_in(album)
  proof if @is_valid() { walk_counts_pages(self, pages.plan.rows, album, _ => true) }
  pages.count()
}

// Returns the latest standing take of the page with that number.
pub fn Catalog.page(self, album: Album, number: Size) -> Text fails Refusal {
  claim if @is_valid() {
    (fails :unknown_album) == not any label: Text { @has_label_in(label, album) }
  }

  claim if @has_valid_counts() and not (fails :unknown_album) {
    if 1 <= number <= @count_pages(album, _ => true) { succeeds } else { fails :no_page }
  }

  claim if succeeds and @has_valid_counts() {
    spelling.album_of(result) == album
      and @number_of(result) == number
      and @is_latest_standing(result)
  }

  if not @has_album(album) { fail :unknown_album }
  if not 1 <= number <= @page_count(album) { fail :no_page }
  original = @find_page(album, number)
  latest = @latest_standing(original)
  proof if @has_valid_counts() { takes_share_a_number(self, original, latest) }
  latest
}

fn Catalog.latest_standing(self, original: Text) -> Text {
  claim if @is_valid() and @begins_page(original, spelling.album_of(original)) {
    @are_one_side(original, result) and @is_latest_standing(result)
  }

  image = @image_or_panic(original)
  latest = first_label(@standing_retakes(image).reversed()) else original
  proof if @is_valid() and @begins_page(original, spelling.album_of(original)) {
    an_item_sorts_in_reading_order(self, original, latest)
    prove every other: Text {
      if @are_one_side(other, original) and @stands(other) {
        other == original or @is_standing_retake(other, image)
      }
    }
  }

  latest
}

pub fn Catalog.has_album(self, album: Str) -> Bool {
  claim if @is_valid() {
    result == any label: Text { @has_label_in(label, album) }
  }

  proof if @is_valid() and @admits(album) { span_has_just_its_album(self, album) }
  @first_in_span(album) is some(label) and spelling.album_of(label) == album
}

// Returns a page's original. The store can count the rows before a key quickly, but can't skip to
// the nth row, so this halves the range of labels that the page may have.
fn Catalog.find_page(self, album: Str, number: Size) -> Text {
  claim if @has_valid_counts() and 1 <= number <= @count_pages(album, _ => true) {
    @begins_page(result, album) and @number_of(result) == number
  }

  var low = @first_page_from(album, "") else panic("the album has that page")
  var high = @last_page_before(album, none) else panic("the album has that page")
  while low != high {
    invariant if @has_valid_counts() and 1 <= number <= @count_pages(album, _ => true) {
      @begins_page(low, album)
        and @begins_page(high, album)
        and @number_of(low) <= number <= @number_of(high)
    }

    middle = halfway(low, high)
    if @pages_before(album, middle) < number {
      low = @first_page_from(album, middle) else panic("`high` is one")
    } else {
      high = @last_page_before(album, middle) else panic("`low` is one")
    }
  }

  low
}

// Returns a text that sorts after `low`, and no later than `high`. No label begins with another, so
// there's a byte at which they differ.
fn halfway(low: Str, high: Str) -> Text {
  shared = low.common_prefix(high)
  "{shared}{Char((low[shared.size] + high[shared.size] + 1) / 2)}"
}

// ## The `list` request

// This keeps a reply within one datagram.
pub type ExcerptSize = Int where 1 <= it <= 100

// A label that's withdrawn has no page, even if another take of its side stands.
pub data Entry { label: Text, page: Size? }

pub data Excerpt { entries: List<Entry>, has_more: Bool }

// Returns the labels that follow `after`, or else the album's first ones.
pub fn Catalog.list(self, album: Album, after: Text?, count: ExcerptSize) -> Excerpt fails Refusal {
  claim if succeeds and @has_valid_counts() {
    every entry in result.entries { @is_right_entry(entry) }
  }

  claim if succeeds and @is_valid() {
    @are_next_labels(result, album, after)
      and if result.has_more { result.entries.size == count } else { result.entries.size <= count }
  }

  // It's refused just if the album is unknown, or else if `after` isn't one of its labels.
  claim if @is_valid() {
    (fails :unknown_album) == not any label: Text { @has_label_in(label, album) }
  }

  claim succeeds or fails :unknown_album or fails :unknown_label
  claim if not (fails :unknown_album) {
    (fails :unknown_label) == (after is some(label) and not @has_label_in(label, album))
  }

  if not @has_album(album) { fail :unknown_album }
  if after is some(label) and not (@images.has(label) and spelling.album_of(label) == album) {
    fail :unknown_label
  }

  labels = @span(album).after(after).limit(count + 1).keys()
  prove are_rising(labels)
  proof if @is_valid() { span_has_just_its_album(self, album) }
  prove if @is_valid() {
    every label in labels { @follows_in_album(label, album, after) }
  }

  prove every label: Text {
    if @is_valid() and @follows_in_album(label, album, after) {
      labels.has(label) or (labels.size > count and labels[count] < label)
    }
  }

  entries = labels.first_items(count).map(label => @entry(label))
  Excerpt { entries, has_more: labels.size > count }
}

fn Catalog.entry(self, label: Str) -> Entry {
  claim result.label == label
  claim if @has_valid_counts() { @is_right_entry(result) }

  Entry { label, page: if @image_or_panic(label).stands() { @page_number(label) } else { none } }
}

// ## Neighbors

// Each neighbor is given by its first standing label, and is none at that end of the album.
pub data Neighbors { previous: Text?, next: Text? }

// Goes in reading order, so into and out of the items that hold others. An item that has no page of
// its own is skipped.
pub fn Catalog.neighbors(self, label: Str) -> Neighbors fails Refusal {
  name = @image_or_refuse(label).item
  album = spelling.album_of(name)
  page_before = @last_page_before(album, name)
  Neighbors {
    previous: if page_before is some(page) {
      @first_standing_from(album, @image_or_panic(page).item)
    } else {
      none
    },
    next: @first_standing_from(album, spelling.item_container(name)),
  }
}

// `start` is where an item's own labels, or its contents, begin.
fn Catalog.first_standing_from(self, album: Str, start: Str) -> Text? {
  original = try @first_page_from(album, start)
  image = @image_or_panic(original)
  if image.stands() { return original }
  first_label(@standing_retakes(image)) else panic("a page has a take that stands")
}

// ## Walks

// The labels that sort in an album's span.
fn Catalog.span(self, album: Str) -> store.Iter<Text, Image> {
  claim every label: Text {
    (result.plan.rows.get(label) is not none)
      == (@has_label(label) and spelling.is_in_span(label, album))
  }

  @images.all().from(spelling.span_start(album)).before(spelling.span_end(album))
}

fn Catalog.first_in_span(self, album: Str) -> Text? {
  claim if result is some(first) {
    @has_label(first) and spelling.is_in_span(first, album)
  } else {
    every label: Text {
      not (@has_label(label) and spelling.is_in_span(label, album))
    }
  }

  @span(album).limit(1).keys().first()
}

fn Catalog.first_page_from(self, album: Str, start: Str) -> Text? {
  claim if @is_valid() and result is some(first) {
    @begins_page(first, album)
      and @number_of(first) == @count_pages(album, original => original.less(start)) + 1
      and (start.size > 0 or @number_of(first) == 1)
  }

  all = @pages_in(album)
  spec all_rows = all.plan.rows
  pages = all.from(start)
  prove every other: Text {
    (pages.plan.rows.get(other) is not none)
      == (all_rows.get(other) is not none and not other.less(start))
  }

  prove if @is_valid() {
    every other: Text {
      (pages.plan.rows.get(other) is not none)
        == (@begins_page(other, album) and not other.less(start))
    }
  }

  first = try first_label(pages)
  proof if @is_valid() {
    first_page_is_next(self, album, start, first)
    if start.size == 0 {
      walk_counts_pages(self, SpecMap<Text, Image>(), album, original => original.less(start))
    }
  }

  first
}

// With no `end`, it's the album's last page.
fn Catalog.last_page_before(self, album: Str, end: Str?) -> Text? {
  claim if @is_valid() and result is some(last) {
    @begins_page(last, album)
      and @number_of(last)
        == if end is some(text) {
          @count_pages(album, original => original.less(text))
        } else {
          @count_pages(album, _ => true)
        }
  }

  all = @pages_in(album)
  spec all_rows = all.plan.rows
  pages = all.before(end).reversed()
  prove every other: Text {
    (pages.plan.rows.get(other) is not none)
      == (all_rows.get(other) is not none
        and if end is some(text) { other.less(text) } else { true })
  }

  last = try first_label(pages)
  proof if @is_valid() {
    if end is some(text) {
      last_page_counts_all(self, album, original => original.less(text), last)
    } else {
      last_page_counts_all(self, album, _ => true, last)
    }
  }

  last
}

type ImageWalk = store.Iter<Text, Image, store.InMemory, store.ByIndex<Text>>

// The original of each of an album's pages, in reading order.
fn Catalog.pages_in(self, album: Str) -> ImageWalk {
  claim is_whole(result) and not result.plan.is_reversed
  claim if @is_valid() {
    every label: Text { result.plan.rows.has(label) == @begins_page(label, album) }
  }

  @images.all_with_key(it => it.pages_of_album, album)
}

// The retakes of `image`'s side that stand, from the earliest.
fn Catalog.standing_retakes(self, image: Image) -> ImageWalk {
  claim is_whole(result) and not result.plan.is_reversed
  claim if @has_valid_labels() {
    every label: Text {
      result.plan.rows.has(label) == @is_standing_retake(label, image)
    }
  }

  @images.all_with_key(it => it.standing_retakes, spelling.side_name(image.item, image.side))
}

fn first_label(take walk: ImageWalk) -> Text? {
  proved require is_whole(walk)
  claim is_first_label((old walk).plan, result)

  (try walk.next()).key()
}
