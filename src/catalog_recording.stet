// Puts labels on record that were issued before, and that the catalog has forgotten.
part of catalog

// A label that the server could have issued, whether or not it's on record.
pub type Label { pub readonly text: Text, image: Image }
  claim @text.bytes == spelled_label(@image.item, @image.side, @image.take_number)

pub fn Label.album(self) -> Str { spelling.album_of(@image.item) }

pub fn Label.take_number(self) -> Take { @image.take_number }

// Returns none unless `text` is spelled just as the server spells labels, and within its limits.
pub fn read_label(text: Str) -> Label? {
  claim if result is some(label) { label.text == text }

  (item, side, take_number) = try spelling.read_label(text)
  if item.size > max_item_name_size or not is_item_name(item) { return none }
  Label { text, image: Image { item, side, take_number } }
}

fn is_item_name(name: Str) -> Bool {
  decreases name.size
  claim terminates

  (container, _) = spelling.read_item_name(name) else return false

  // allow(deep-input): each holder's name is shorter, and `read_label` has limited the first.
  if spelling.holder_of(container) is some(holder) { is_item_name(holder) } else { true }
}

pub fn Catalog.has(self, label: Label) -> Bool { @images.has(label.text) }

pub fn Catalog.label_count(self) -> Size { @images.size() }

// Adds a label, unless it's there already, and those that must have been issued before it.
pub fn Catalog.put_on_record(edit self, label: Label) {
  claim @extends(old self) and @withdraws_as(old self)
  claim if (old self).is_valid() and (old self).admits(label.album()) {
    @is_valid() and @admits(label.album()) and @has_label(label.text)
  }

  claim @adds_only(old self, image => label.brings_in(image))

  Image { item, side, take_number: last_take, .. } = label.image
  @put_item_on_record(item)
  for take_number in @count_takes(item, side) + 1..=last_take {
    invariant if (old self).is_valid() and (old self).admits(label.album()) {
      @is_valid() and @admits(label.album())
    }

    invariant @count_of_side(label.image) == take_number - 1

    _ = @issue(Image { item, side, take_number })
  }
}

// An item comes with its first front, and with the items that it's inside.
fn Catalog.put_item_on_record(edit self, name: Str) {
  decreases name.size
  claim terminates
  claim @extends(old self) and @withdraws_as(old self) and @items.row(name) is not none
  claim if (old self).is_valid() { name.has('_') }
  claim if (old self).is_valid() and (old self).admits(album_part(name)) {
    @is_valid() and @admits(album_part(name))
  }

  claim @adds_only(old self, image => is_first_front_around(image, name))

  if @items.has(name) { return }
  (container, position) = spelling.read_item_name(name) else panic("`read_label` has read it")
  proof spelling.name_is_in_album(container, position)

  // allow(deep-input): each holder's name is shorter, and `read_label` has limited the first.
  if spelling.holder_of(container) is some(holder) { @put_item_on_record(holder) }
  spec is_fit = (old self).is_valid() and (old self).admits(album_part(name))
  prove if is_fit { @is_valid() and @admits(album_part(name)) }
  prove if is_fit { @can_add(name, Item { container, position }) }
  @add_item(name, Item { container, position })
  _ = @issue(Image { item: name, side: :front })
}
