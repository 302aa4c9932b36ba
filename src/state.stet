// The saved data, and the rules that every change to it has to follow.
import server/saved_state
import server/store
import ./catalog { Catalog }
import ./protocol { Command, Header, Query }
import ./refusal { Answer, Refusal }

// What a station asked for, and what it was told. Receipts never expire, since a station may come
// back after any length of time to ask for labels that it never received.
data Receipt { command: Command, answer: Answer }

pub type State {
  pub readonly catalog: Catalog = Catalog.new(),
  receipts: store.Table<(Text, Text), Receipt> = store.Table(),  // by station and request id
}

pub State is store.Tables

pub const database = saved_state.Database<State>.new()

pub State is saved_state.Stored {
  // This runs after every change, and nothing is saved if a rule is broken.
  fn rules(before: State, after: State, edit tx: saved_state.Tx) {
    kept_labels = tx.keeps_rule(
      "an issued label is never changed or removed",
      after.catalog.keeps_all_of(before.catalog),
    )
    proved require kept_labels

    kept_receipts = tx.keeps_rule(
      "a receipt is never changed or removed",
      after.receipts.all_old_rows(before.receipts, _ => false),
    )
    proved require kept_receipts

    // The tests that break a rule on purpose skip its proof.
    if not tx.skips_proof {
      proved require if before.is_valid() { after.is_valid() }
    }
  }
}

// This is true of a new store, and `rules` proves that every change keeps it true.
spec fn State.is_valid(self) -> Bool { @catalog.is_valid() }

pub proof fn new_state_is_valid() { claim State {}.is_valid() }

// Carries out a command, unless its header has been seen before. A refusal gets a receipt too, or a
// late copy of the request could issue labels that its station no longer expects.
pub fn State.answer(edit self, header: Header, command: Command) -> Answer {
  // A request that's sent again gets its first answer, and changes nothing.
  spec earlier = (old @receipts).row((header.station, header.id))
  claim if earlier is some(receipt) {
    identical(self, old self)
      and result == if receipt.command == command { receipt.answer } else { :refused(:id_in_use) }
  }

  // A new request's answer is remembered.
  claim if earlier is none {
    @receipts.row((header.station, header.id)) is some(receipt)
      and receipt.command == command
      and receipt.answer == result
  }

  claim if (old self).is_valid() { @is_valid() }
  claim @catalog.extends(old @catalog)
  claim @receipts.differs_only_at(old @receipts, (header.station, header.id))

  // A request that's refused issues nothing.
  claim if result is :refused(_) { identical(@catalog, old @catalog) }

  key: (Text, Text) = (header.station, header.id)
  if @receipts.get(key) is some(receipt) {
    return if receipt.command == command { receipt.answer } else { :refused(:id_in_use) }
  }

  answer = Answer.ok(@run(command)) catch refusal { Answer.refused(refusal) }
  @receipts.insert(key, Receipt { command, answer })
  answer
}

fn State.run(edit self, command: Command) -> List<Text> fails Refusal {
  match command {
    :insert(place, batch) => @catalog.insert(place, batch)
    :add_back(label) => [@catalog.add_back(label)]
    :retake(label) => [@catalog.retake(label)]
  }
}

// A query leaves no receipt, so its answer is always the current one.
pub fn State.look_up(self, query: Query) -> List<Text> fails Refusal {
  match query {
    :neighbors(label) => {
      neighbors = @catalog.neighbors(label)
      [neighbors.previous else "-", neighbors.next else "-"]
    }
    :position(label) => {
      position = @catalog.position(label)
      ["{position.page}", "{position.total}"]
    }
  }
}
