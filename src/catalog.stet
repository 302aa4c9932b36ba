// Everything that has been labeled, in every album.
import server/store
import ./refusal { Refusal }
import ./spelling { Album, Position }

// This keeps a reply within one datagram.
pub const max_batch_size = 100

pub type BatchSize = Int where 1 <= it <= max_batch_size

pub data Batch { size: BatchSize, has_backs: Bool }

// An item is one leaf, foldout, note or letter.
data Item { container: Text, position: Position }

data ItemIndexes { container: store.Index<Text> }

ItemIndexes is store.Indexes<Text, Item> {
  fn add_keys(edit self, _name: Text, item: Item) { @container.add(item.container) }
}

pub type Catalog {
  // Items are keyed by their names, so they're in reading order.
  items: store.Table<Text, Item, store.InMemory, ItemIndexes> = store.Table(),
}

pub Catalog is store.Tables

pub fn Catalog.new() -> Catalog { Catalog {} }

// Adds a batch at the end of an album, and returns its labels in reading order.
pub fn Catalog.append(edit self, album: Album, batch: Batch) -> List<Text> fails Refusal {
  container = spelling.album_container(album)
  last = @items.all_with_key(it => it.container, container).reversed().limit(1).values()
  first = if last.first() is some(item) { item.position[0] + 1 } else { 1 }

  if first + batch.size - 1 > spelling.max_number { fail :no_room }

  var labels = List<Text>()
  for offset in 0..batch.size {
    position: Position = [first + offset]
    name = spelling.item_name(container, position)
    @items.insert(name, Item { container, position })
    labels.push(spelling.label(name, :front))
    if batch.has_backs { labels.push(spelling.label(name, :back)) }
  }

  labels
}
