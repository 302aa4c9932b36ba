// Everything that has been labeled, in every album.
import server/store
import ./gap
import ./refusal { Refusal }
import ./spelling {
  Album, album_part, is_before, is_part_of, Number, Position, Side, spelled_label, spelled_name,
  Take,
}

part catalog_recording, catalog_withdrawing, catalog_lookups
part catalog_rules, catalog_order, catalog_pages, catalog_promises, catalog_lemmas

// This keeps a reply within one datagram.
pub const max_batch_size = 100

// A file name can have 255 bytes. This leaves room for a side, a take and the station's own ending.
const max_item_name_size = 200

pub type BatchSize = Int where 1 <= it <= max_batch_size

pub data Batch { size: BatchSize, has_backs: Bool }

// Where a batch goes. An item is named by any of its labels.
pub type Place = end_of(Album) | after(Text) | before(Text) | inside(Text)

// An item is one leaf, foldout, note or letter.
data Item { container: Text, position: Position }

data ItemIndexes { container: store.Index<Text> }

ItemIndexes is store.Indexes<Text, Item> {
  fn add_keys(edit self, _name: Text, item: Item) { @container.add(item.container) }
}

// A side's original is counted as its page, whichever of its takes stand.
type Status =
  | stands
  | withdrawn
  | replaced  // It's an original that's withdrawn, but one of its retakes stands.

// What a label was issued for, which never changes, and whether it has been withdrawn.
data Image { item: Text, side: Side, take_number: Take = 1, status: Status = :stands }

fn Image.original_label(self) -> Text { spelling.label(@item, @side, 1) }

fn Image.stands(self) -> Bool { @status is :stands }

fn Image.counts_as_page(self) -> Bool { @take_number == 1 and @status is not :withdrawn }

// With these, no lookup has to step over what's withdrawn.
data ImageIndexes { pages_of_album: store.Index<Text>, standing_retakes: store.Index<Text> }

ImageIndexes is store.Indexes<Text, Image> {
  fn add_keys(edit self, label: Text, image: Image) {
    if image.counts_as_page() { @pages_of_album.add(spelling.album_of(label)) }
    if image.take_number > 1 and image.stands() {
      @standing_retakes.add(spelling.side_name(image.item, image.side))
    }
  }
}

// The space between two items that are next to each other in a container, as `gap.between` takes
// it.
data Gap { container: Text, lower: Position, upper: Position? }

pub type Catalog {
  // Items are keyed by their names, so they're in reading order.
  items: store.Table<Text, Item, store.InMemory, ItemIndexes> = store.Table(),
  images: store.Table<Text, Image, store.InMemory, ImageIndexes> = store.Table(),  // by label
}

pub Catalog is store.Tables

pub fn Catalog.new() -> Catalog { Catalog {} }

pub fn Catalog.keeps_all_of(self, earlier: Catalog) -> Bool {
  @items.all_old_rows(earlier.items, _ => false)
    and @images.all_changes(earlier.images, (_, was, now) => is_kept(was, now))
}

// Only an image's status may change.
fn is_kept(was: Image?, now: Image?) -> Bool {
  before = was else return true
  after = now else return false
  after.item == before.item
    and after.side == before.side
    and after.take_number == before.take_number
}

// The same, in a form that proofs can carry from one edit to the next.
pub spec fn Catalog.extends(self, earlier: Catalog) -> Bool {
  (every name: Text {
    earlier.items.row(name) is none or @items.row(name) == earlier.items.row(name)
  })
    and every label: Text {
      not earlier.has_label(label)
        or (@has_label(label) and @purpose_of(label) == earlier.purpose_of(label))
    }
}

// What a label was issued for.
spec fn Catalog.purpose_of(self, label: Text) -> (Text, Side, Take)? {
  image = try @images.row(label)
  (image.item, image.side, image.take_number)
}

// This is for a label that a station gave.
fn Catalog.image_or_refuse(self, label: Str) -> Image fails Refusal {
  @images.get(label) else fail :unknown_label
}

// This is for a label that's known to be on record.
fn Catalog.image_or_panic(self, label: Str) -> Image {
  @images.get(label) else panic("it's on record")
}

fn Catalog.item_or_panic(self, name: Str) -> Item {
  @items.get(name) else panic("every image has an item")
}

// Whether this album's labels could sort among those of another that's on record, or the reverse.
pub fn Catalog.clashes_with(self, album: Str) -> Bool {
  claim if @is_valid() { result == not @admits(album) }

  // The two lookups below find a clash in either direction, if there is one.
  proof clashes_are_in_span_or_around(self, album)

  if @first_in_span(album) is some(label) { return spelling.album_of(label) != album }
  spelling.albums_around(album).any(outer => @has_album(outer))
}

// ## Issuing labels

// Adds a batch, and returns its labels in reading order. If it's refused, nothing is added.
pub fn Catalog.insert(edit self, place: Place, batch: Batch) -> List<Text> fails Refusal {
  claim if fails { identical(self, old self) }
  claim @extends(old self) and @withdraws_as(old self)
  claim if (old self).is_valid() { @is_valid() }

  claim if succeeds {
    result.size == if batch.has_backs { 2 * batch.size } else { batch.size }
  }

  // Each label is new, and is on record from now on.
  claim if succeeds { @adds_just(old self, result) }

  // The labels rise, and sort together where they were asked for.
  claim if succeeds and (old self).is_valid() { @has_batch_at(old self, result, place) }
  claim if succeeds { @are_new_items(old self, result, batch) }

  // It's only refused if the label is unknown, the album clashes, or the container is near its
  // limits.
  claim (fails :unknown_label) == not (old self).has_place(place)
  claim if (old self).is_valid() { (fails :album_clash) == (old self).has_clash_at(place) }
  claim succeeds or fails :unknown_label or fails :album_clash or fails :no_room
  claim if (old self).is_valid() and (old self).has_room_at(place) { never fails :no_room }

  if place is :end_of(album) and @clashes_with(album) { fail :album_clash }
  Gap { container, lower, upper } = @gap_at(place)
  positions = gap.between(lower, upper, batch.size) else fail :no_room
  names = positions.map(position => spelling.item_name(container, position))
  if names.any(name => name.size > max_item_name_size) {
    // A name grows by one number at most, so the one ahead of the gap was near the limit.
    proof names_grow_by_one_number(container, lower, positions)
    fail :no_room
  }

  // The new items' labels will sort at the place, and each pass adds to a batch that's there.
  proof if @is_valid() {
    batch_fits(self, Gap { container, lower, upper }, place, positions)
  }

  var labels = List<Text>()
  for at, name in names {
    invariant @has_issued(old self, labels, batch, at)
    invariant if (old self).is_valid() {
      @can_go_on(old self, labels, place, container, names.get(at))
    }

    @issue_item(name, Item { container, position: positions[at] }, batch.has_backs, edit labels)
    proof if (old self).is_valid() { batch_takes_item(old self, self, labels, name, batch, place) }
  }

  labels
}

// Adds an item, and puts its first labels at the end of `labels`.
fn Catalog.issue_item(edit self, name: Text, item: Item, has_back: Bool, edit labels: List<Text>) {
  spec count = (old labels).size
  claim labels.size > count and labels[..count] == old labels
  claim @are_originals_of(labels[count..], name, has_back) and @adds_just(old self, labels[count..])
  claim (old @items).row(name) is none and @extends(old self) and @withdraws_as(old self)
  claim if (old self).can_add_to(item.container) and (old self).can_add(name, item) {
    @can_add_to(item.container)
      and @keeps_containers_of(old self)
      and every label in labels[count..] { @lies_in(label, item.container) }
  }

  // The item's labels are in its container's album, so they clash with no other.
  proof spelling.name_is_in_album(item.container, item.position)

  @add_item(name, item)
  labels.push(@issue(Image { item: name, side: :front }))
  if has_back { labels.push(@issue(Image { item: name, side: :back })) }
}

// Labels the back of an item that was added without one.
pub fn Catalog.add_back(edit self, label: Str) -> Text fails Refusal {
  claim if (old self).is_valid() { @is_valid() }
  claim if succeeds { @adds_just(old self, [result]) }
  claim @withdraws_as(old self)
  claim if succeeds { @is_back_of(result, label) }

  // It's refused just if the label is unknown, or the item has a back.
  claim (fails :unknown_label) == not (old self).has_label(label)
  claim if (old self).is_valid() { (fails :has_back) == (old self).has_back(label) }
  claim succeeds or fails :unknown_label or fails :has_back

  item = @image_or_refuse(label).item
  if @count_takes(item, :back) > 0 { fail :has_back }
  @issue(Image { item, side: :back })
}

// Labels another take of the same side, after all of its earlier ones.
pub fn Catalog.retake(edit self, label: Str) -> Text fails Refusal {
  claim if (old self).is_valid() { @is_valid() }
  claim if succeeds { @adds_just(old self, [result]) }
  claim @withdraws_as(old self)
  claim if succeeds and (old self).is_valid() { @is_last_take_of(result, label) }

  // It's only refused if the label is unknown, or the takes' numbers have run out.
  claim (fails :unknown_label) == not (old self).has_label(label)
  claim succeeds or fails :unknown_label or (fails :no_room and (old self).may_lack_takes())

  Image { item, side, .. } = @image_or_refuse(label)
  take_number = Take.of(@count_takes(item, side) + 1) else fail :no_room
  proof lower_takes_sort_first(self, item, side, take_number)
  @issue(Image { item, side, take_number })
}

fn Catalog.count_takes(self, item: Str, side: Side) -> Int {
  claim if @is_valid() and @items.row(item) is not none and @admits(album_part(item)) {
    (result > 0) == any label: Text {
      @images.row(label) is some(image) and image.item == item and image.side == side
    }
  }

  proof side_has_only_its_takes(self, item, side)
  @images.count_prefix(spelling.side_name(item, side))
}

fn Catalog.add_item(edit self, name: Str, item: Item) {
  claim (old @items).row(name) is none and @items.row(name) == item
  claim @items.differs_only_at(old @items, name) and identical(@images, old @images)
  claim if (old self).is_valid() and (old self).can_add(name, item) { @is_valid() }

  proof if @is_valid() and @can_add(name, item) {
    container_holds_items(self, item.container, item.position)
  }

  @items.insert(name, item)
}

// Every label is issued here. A retake makes its side a page again.
fn Catalog.issue(edit self, image: Image) -> Text {
  claim result.bytes == spelling.spelled_label(image.item, image.side, image.take_number)
  claim @adds_just(old self, [result])
  claim @purpose_of(result) == (image.item, image.side, image.take_number)
  claim @extends(old self) and identical(@items, old @items)
  claim if image.stands() { @withdraws_as(old self) }
  claim @count_of_side(image) == (old self).count_of_side(image) + 1
  claim if (old self).is_valid() and (old self).can_issue(image) {
    @is_valid() and @admits(album_part(image.item))
  }

  label = @add_image(image)
  prove @count_of_side(image) == (old self).count_of_side(image) + 1
  if image.take_number > 1 { @update_page(image) }
  label
}

// If the label is in use, the `images` table panics, and then nothing is saved.
fn Catalog.add_image(edit self, image: Image) -> Text {
  claim result.bytes == spelling.spelled_label(image.item, image.side, image.take_number)
  claim (old @images).row(result) is none and @images.row(result) == image
  claim @images.differs_only_at(old @images, result) and identical(@items, old @items)
  claim if (old self).is_valid() and (old self).can_issue(image) {
    @has_valid_labels() and @admits(album_part(image.item))
  }

  label = spelling.label(image.item, image.side, image.take_number)
  @images.insert(label, image)

  // The label is in its item's album, and adds to no side's count of takes but its own.
  proof if (old self).is_valid() and (old self).can_issue(image) {
    new_label_keeps_labels_valid(old self, self, label, image)
  }

  label
}

fn Catalog.gap_at(self, place: Place) -> Gap fails Refusal {
  claim if succeeds { @has_place(place) } else { fails :unknown_label and not @has_place(place) }
  claim if succeeds and @is_valid() and not @has_clash_at(place) { @is_gap_at(result, place) }
  claim if succeeds { @is_between_items(result) }

  proof if @is_valid() and @has_place(place) { place_is_in_album(self, place) }
  prove if @is_valid() and @has_place(place) and not @has_clash_at(place) {
    @admits(album_part(@container_at(place)))
  }

  match place {
    :end_of(album) => @gap_at_end(spelling.album_container(album))
    :inside(label) => @gap_at_end(spelling.item_container(@image_or_refuse(label).item))
    :after(label) => @gap_after(@image_or_refuse(label).item)
    :before(label) => @gap_before(@image_or_refuse(label).item)
  }
}

fn Catalog.gap_after(self, name: Str) -> Gap {
  claim @is_between_items(result)
  claim @items.row(name)?.container == result.container
  claim if @has_valid_items() { @parts_items(result, other => not name.less(other)) }

  Item { container, position } = @item_or_panic(name)
  later = @items_in(container).after(name)
  prove @walks_just(later.plan, container, other => name.less(other))
  Gap { container, lower: position, upper: first_position(later) }
}

fn Catalog.gap_before(self, name: Str) -> Gap {
  claim @is_between_items(result)
  claim @items.row(name)?.container == result.container
  claim if @has_valid_items() { @parts_items(result, other => other.less(name)) }

  Item { container, position } = @item_or_panic(name)
  earlier = @items_in(container).before(name).reversed()
  prove @walks_just(earlier.plan, container, other => other.less(name))
  Gap { container, lower: first_position(earlier) else [], upper: position }
}

fn Catalog.gap_at_end(self, container: Str) -> Gap {
  claim @is_between_items(result)
  claim result.container == container
  claim if @has_valid_items() { @parts_items(result, _ => true) }

  Gap { container, lower: first_position(@items_in(container).reversed()) else [], upper: none }
}

type ItemWalk = store.Iter<Text, Item, store.InMemory, store.ByIndex<Text>>

fn Catalog.items_in(self, container: Str) -> ItemWalk {
  @items.all_with_key(it => it.container, container)
}

fn first_position(take walk: ItemWalk) -> Position? {
  proved require is_whole(walk)
  claim is_first_position((old walk).plan, result)

  (try walk.next()).value().position
}
