// The saved data, and the rules that every change to it has to follow.
import server/saved_state
import server/store
import ./catalog { Catalog, Entry, Label }
import ./protocol { Command, Header, Query }
import ./refusal { Answer, Refusal }

// What a station asked for, and what it was told. Receipts never expire, since a station may come
// back after any length of time to ask for labels that it never received.
data Receipt { command: Command, answer: Answer }

pub type State {
  pub readonly catalog: Catalog = Catalog.new(),
  receipts: store.Table<(Text, Text), Receipt> = store.Table(),  // by station and request id
}

pub State is store.Tables

pub const database = saved_state.Database<State>.new()

pub State is saved_state.Stored {
  // This runs after every change, and nothing is saved if a rule is broken.
  fn rules(before: State, after: State, edit tx: saved_state.Tx) {
    kept_labels = tx.keeps_rule(
      "an issued label is never changed or removed",
      after.catalog.keeps_all_of(before.catalog),
    )
    proved require kept_labels

    kept_receipts = tx.keeps_rule(
      "a receipt is never changed or removed",
      after.receipts.all_old_rows(before.receipts, _ => false),
    )
    proved require kept_receipts

    // The tests that break a rule on purpose skip its proof.
    if not tx.skips_proof {
      proved require if before.is_valid() { after.is_valid() }
    }
  }
}

// This is true of a new store, and `rules` proves that every change keeps it true.
spec fn State.is_valid(self) -> Bool { @catalog.is_valid() and @gives_each_label_once() }

// Every label in a remembered answer is on record, and is in no other request's answer.
spec fn State.gives_each_label_once(self) -> Bool {
  every key: (Text, Text) {
    every label in @labels_given_to(key) {
      @catalog.has_label(label)
        and every other: (Text, Text) { other == key or not @labels_given_to(other).has(label) }
    }
  }
}

spec fn State.labels_given_to(self, key: (Text, Text)) -> [Text] {
  receipt = @receipts.row(key) else return []
  if asks_for_labels(receipt.command) and receipt.answer is :ok(labels) { labels } else { [] }
}

// The others are answered with a count.
spec fn asks_for_labels(command: Command) -> Bool { command is not :withdraw(_) | :reinstate(_) }

pub proof fn new_state_is_valid() { claim State {}.is_valid() }

// Carries out a command, unless its header has been seen before. A refusal gets a receipt too, or a
// late copy of the request could issue labels that its station no longer expects.
pub fn State.answer(edit self, header: Header, command: Command) -> Answer {
  // A request that's sent again gets its first answer, and changes nothing.
  spec earlier = (old @receipts).row((header.station, header.id))
  claim if earlier is some(receipt) {
    identical(self, old self)
      and result == if receipt.command == command { receipt.answer } else { :refused(:id_in_use) }
  }

  // A new request's answer is remembered.
  claim if earlier is none {
    @receipts.row((header.station, header.id)) is some(receipt)
      and receipt.command == command
      and receipt.answer == result
  }

  claim if (old self).is_valid() { @is_valid() }
  claim @catalog.extends(old @catalog)
  claim @receipts.differs_only_at(old @receipts, (header.station, header.id))

  // A new request's labels are new and different from each other, and no others are issued.
  claim if earlier is none and result is :ok(words) {
    @catalog.adds_just(old @catalog, if asks_for_labels(command) { words } else { [] })
  }

  // They stand, and asking for them withdraws or reinstates no other.
  claim if asks_for_labels(command) { @catalog.withdraws_as(old @catalog) }

  // It gets the labels or the withdrawals that it asked for, and it's only refused for a good
  // reason.
  claim if earlier is none and (old self).is_valid() {
    is_right_answer(old @catalog, @catalog, command, result)
  }

  // A request that's refused issues, withdraws and reinstates nothing.
  claim if result is :refused(_) { identical(@catalog, old @catalog) }

  key: (Text, Text) = (header.station, header.id)
  if @receipts.get(key) is some(receipt) {
    return if receipt.command == command { receipt.answer } else { :refused(:id_in_use) }
  }

  answer = Answer.ok(@run(command)) catch refusal { Answer.refused(refusal) }
  @receipts.insert(key, Receipt { command, answer })
  proof if (old self).is_valid() { new_labels_are_given_once(old self, self, key) }
  answer
}

proof fn new_labels_are_given_once(before: State, after: State, key: (Text, Text)) {
  require before.gives_each_label_once(), after.catalog.extends(before.catalog)
  require after.receipts.differs_only_at(before.receipts, key)
  require every label in after.labels_given_to(key) {
    after.catalog.has_label(label) and not before.catalog.has_label(label)
  }

  claim after.gives_each_label_once()
}

spec fn is_right_answer(before: Catalog, after: Catalog, command: Command, answer: Answer) -> Bool {
  match command {
    :insert(place, _) if not before.has_place(place) => answer is :refused(:unknown_label)
    :add_back(named) | :retake(named) if not before.has_label(named) =>
      answer is :refused(:unknown_label)
    :insert(place, _) if before.has_clash_at(place) => answer is :refused(:album_clash)
    :insert(place, batch) => match answer {
      :ok(labels) => labels.size == batch.size * (if batch.has_backs { 2 } else { 1 })
        and after.are_new_items(before, labels, batch)
        and after.has_batch_at(before, labels, place)
      :refused(refusal) => refusal is :no_room and not before.has_room_at(place)
    }
    :add_back(named) if before.has_back(named) => answer is :refused(:has_back)
    :add_back(named) =>
      answer is :ok(labels) and labels.size == 1 and after.is_back_of(labels[0], named)
    :retake(named) => match answer {
      :ok(labels) => labels.size == 1 and after.is_last_take_of(labels[0], named)
      :refused(refusal) => refusal is :no_room and before.may_lack_takes()
    }
    :withdraw(named) | :reinstate(named) => match answer {
      :ok(words) => after.sets_just(before, named, command is :reinstate(_))
        and words.size == 1
        and words[0].bytes
          == signed_decimal(before.count_to_change(named, command is :reinstate(_)))
      :refused(refusal) => refusal is :unknown_label
        and any label in named { not before.has_label(label) }
    }
  }
}

fn State.run(edit self, command: Command) -> List<Text> fails Refusal {
  match command {
    :insert(place, batch) => @catalog.insert(place, batch)
    :add_back(label) => [@catalog.add_back(label)]
    :retake(label) => [@catalog.retake(label)]
    :withdraw(labels) => ["{@catalog.set_standing(labels, stands: false)}"]
    :reinstate(labels) => ["{@catalog.set_standing(labels, stands: true)}"]
  }
}

// A change stops taking labels once it has added this many, since the store limits its size.
const labels_per_change = 10_000

// Puts the first of `labels` on record, as many as suit one change, and returns how many that was.
pub fn State.put_some_on_record(edit self, labels: [Label]) -> Size {
  claim min(1, labels.size) <= result <= labels.size
  claim if (old self).is_valid() {
    @is_valid() and every label in labels[..result] { @catalog.has_label(label.text) }
  }

  // Nothing else is guessed.
  claim @catalog.adds_only_for(old @catalog, labels)

  // What was on record stays as it is, and so do the remembered answers.
  claim @catalog.extends(old @catalog) and identical(@receipts, old @receipts)

  // Nothing is withdrawn or reinstated, and what's added stands.
  claim @catalog.withdraws_as(old @catalog)

  count_before = @catalog.label_count()
  for at, label in labels {
    invariant if (old self).is_valid() and at > 0 { @catalog.admits(labels[at - 1].album()) }

    begins_album = at == 0 or label.album() != labels[at - 1].album()
    if begins_album and @catalog.clashes_with(label.album()) {
      panic("a list is refused if its albums clash")
    }

    @catalog.put_on_record(label)
    if @catalog.label_count() - count_before >= labels_per_change { return at + 1 }
  }

  labels.size
}

// A query leaves no receipt, so its answer is always the current one.
pub fn State.look_up(self, query: Query) -> List<Text> fails Refusal {
  match query {
    :neighbors(label) => {
      neighbors = @catalog.neighbors(label)
      [neighbors.previous else "-", neighbors.next else "-"]
    }
    :position(label) => {
      position = @catalog.position(label)
      ["{position.page}", "{position.total}"]
    }
    :page(album, number) => [@catalog.page(album, number)]
    :list(album, after, count) => {
      excerpt = @catalog.list(album, after, count)
      [if excerpt.has_more { "more" } else { "end" }] + excerpt.entries.map(entry_word)
    }
  }
}

fn entry_word(entry: Entry) -> Text {
  if entry.page is some(page) { "{entry.label}:{page}" } else { "{entry.label}:-" }
}
