// Compares the server's state with a model of albums as plain lists. The model knows nothing about
// how labels are chosen or spelled. It only writes each one down where the station asked for it.
import random
import ./picks { one_of }

// `depth` is how many items this one is inside. Each side lists its takes.
data Leaf { depth: Int, fronts: List<Text>, backs: List<Text> }

// Leaves are in reading order.
data Model { album: Text, leaves: List<Leaf> = [], withdrawn: Set<Text> = Set() }

fn Model.labels(self) -> List<Text> { @leaves.flat_map(leaf => leaf.fronts + leaf.backs) }

fn Model.standing(self, labels: [Text]) -> List<Text> {
  labels.filter(label => not @withdrawn.has(label))
}

// Returns all the takes of each side that's a page.
fn Model.pages(self) -> List<List<Text>> {
  @leaves.flat_map(leaf => [leaf.fronts, leaf.backs].filter(takes => @standing(takes).size > 0))
}

// Returns the index just past a leaf and everything that's inside it.
fn Model.end_of(self, at: Int) -> Int {
  var end = at + 1
  while end < @leaves.size and @leaves[end].depth > @leaves[at].depth { end += 1 }
  end
}

type Verb = append | after | before | inside | back | retake | repeat | withdraw | reinstate
type BatchCount = Int where 1 <= it <= 12

data Step { verb: Verb, in_first_album: Bool, pick: u16, count: BatchCount, has_backs: Bool }

data Exchange { id: Int, request: Text, answer: Answer }

type Station { state: State = State {}, history: List<Exchange> = [] }

fn Station.send(edit self, id: Int, request: Str) -> Answer {
  message = protocol.read_message("cam {id} {request}") else panic("it's a request")
  match protocol.parse(message.words) {
    :command(command) => @state.answer(message.header, command)
    :query(query) => :ok(@state.look_up(query))
  }
}

fn Station.ask(edit self, request: Str) -> Answer {
  id = @history.size
  answer = @send(id, request)
  @history.push(Exchange { id, request, answer })
  answer
}

fn Station.ask_for(edit self, count: Int, request: Str) -> List<Text> {
  :ok(labels) = @ask(request) else panic("{request} was refused")
  expect labels.size == count
  labels
}

fn Station.insert(edit self, edit model: Model, place: Str, step: Step, at: Int, depth: Int) {
  sides = if step.has_backs { 2 } else { 1 }
  labels = @ask_for(step.count * sides, "{place} {step.count} {sides}")
  for offset in 0..step.count {
    own = labels[offset * sides..(offset + 1) * sides]
    model.leaves.insert(at + offset, Leaf { depth, fronts: [own[0]], backs: copy own[1..] })
  }
}

// Names a run of labels from `start`, or every other one. In a small album it comes around again.
fn Station.set_standing(edit self, edit model: Model, step: Step, start: Int) {
  labels = model.labels()
  stride = if step.has_backs { 1 } else { 2 }
  named = List.filled_by(step.count, i => one_of(labels, start + i * stride))
  request = "{step.verb.name} {named.join(" ")}"
  expect @ask("{request} z_p1a1") == :refused(:unknown_label)

  count_before = model.withdrawn.size
  for label in named {
    if step.verb is :withdraw {
      model.withdrawn.add(label)
    } else {
      model.withdrawn.swap_remove(label)
    }
  }

  expect @ask(request) == :ok(["{(model.withdrawn.size - count_before).abs()}"])
}

fn Station.take_step(edit self, edit model: Model, step: Step) {
  if step.verb is :append or model.leaves.is_empty() {
    return @insert(edit model, "append {model.album}", step, model.leaves.size, 0)
  }

  label = one_of(model.labels(), step.pick)
  at = model.leaves.find_where(leaf => leaf.fronts.has(label) or leaf.backs.has(label))
    else panic("the label came from a leaf")
  depth = model.leaves[at].depth
  match step.verb {
    :append => panic("that was done above")
    :after => @insert(edit model, "after {label}", step, model.end_of(at), depth)
    :before => @insert(edit model, "before {label}", step, at, depth)
    :inside => @insert(edit model, "inside {label}", step, model.end_of(at), depth + 1)
    :back if model.leaves[at].backs.is_empty() =>
      model.leaves[at].backs = @ask_for(1, "back {label}")
    :back => expect @ask("back {label}") == :refused(:has_back)
    :retake => {
      var retakes = List<Text>()
      for _ in 0..step.count { retakes.append(@ask_for(1, "retake {label}")) }
      edit leaf = model.leaves[at]
      if leaf.fronts.has(label) { leaf.fronts.extend(retakes) } else { leaf.backs.extend(retakes) }
    }
    :repeat => {
      earlier = one_of(@history, step.pick)
      expect @send(earlier.id, earlier.request) == earlier.answer
    }
    :withdraw | :reinstate => @set_standing(edit model, step, Int(step.pick))
  }
}

fn Station.expect_lookups(edit self, model: Model) {
  pages = model.pages()
  var numbers = Map<Text, Int>()
  for at, takes in pages {
    for label in takes { numbers[label] = at + 1 }
    expect @send(0, "page {model.album} {at + 1}") == :ok(copy model.standing(takes).last_items(1))
  }

  for number in [0, pages.size + 1] {
    if model.leaves.is_empty() {
      expect @send(0, "page {model.album} {number}") fails :unknown_album
    } else {
      expect @send(0, "page {model.album} {number}") fails :no_page
    }
  }

  for label in model.labels() {
    if numbers.get(label) is some(number) {
      expect @send(0, "position {label}") == :ok(["{number}", "{pages.size}"])
    } else {
      expect @send(0, "position {label}") fails :withdrawn
    }
  }

  @expect_lists(model, numbers)

  standing = model.leaves.map(leaf => model.standing(leaf.fronts + leaf.backs))
  for at, leaf in model.leaves {
    previous = standing[..at].last_where(labels => labels.size > 0)?.first() else "-"
    next = standing[at + 1..].first_where(labels => labels.size > 0)?.first() else "-"
    for label in leaf.fronts + leaf.backs {
      expect @send(0, "neighbors {label}") == :ok([previous, next])
    }
  }
}

// Lists from the start and from every label. `numbers` has the page of each take of a page.
fn Station.expect_lists(edit self, model: Model, numbers: Map<Text, Int>) {
  labels = model.labels()
  if labels.is_empty() {
    expect @send(0, "list {model.album} - 1") fails :unknown_album
    return
  }

  entries = labels.map(label => {
    if model.withdrawn.has(label) { "{label}:-" } else { "{label}:{numbers[label]}" }
  })

  for at in 0..=labels.size {
    after = if at == 0 { "-" } else { labels[at - 1] }
    count = if at % 50 == 0 { 100 } else { 1 + at % 3 }
    first_word: List<Text> = [if at + count < labels.size { "more" } else { "end" }]
    expect @send(0, "list {model.album} {after} {count}")
      == :ok(first_word + entries[at..].first_items(count))
  }
}

// The first album sorts ahead of the second. In the last two pairs, one's labels begin as the
// other's.
fn empty_models() -> List<Model> {
  (first, second) = each(("a-2", "a"), ("a_1.c", "a"), ("b_p1", "b_p1_x_"))
  [Model { album: first }, Model { album: second }]
}

fn Station.take_steps(edit self, edit models: List<Model>, steps: [Step]) {
  for step in steps {
    edit model = models[if step.in_first_album { 0 } else { 1 }]
    @take_step(edit model, step)
  }
}

fn expect_agreement(steps: [Step]) {
  var station = Station {}, models = empty_models()
  station.take_steps(edit models, steps)
  station.expect_order(models)
}

fn Station.expect_order(edit self, models: [Model]) {
  // No ending can change the order, since no label begins with another.
  labels = models[0].labels() + models[1].labels()
  for at in 1..labels.size { expect labels[at - 1] + "~" < labels[at] }
  for model in models { @expect_lookups(model) }
}

test "labels sort in the model's reading order, and lookups agree with it" (steps: List<Step>) {
  expect_agreement(steps)
}

// With a small `spread`, the work crowds into an album's first pages.
fn random_steps(edit rng: random.Rng, count: Size, spread: Int) -> List<Step> {
  List.filled_by(count, _ => Step {
    verb: Verb.all[rng.below(Verb.all.size)],
    in_first_album: rng.below(4) == 0,
    pick: u16(rng.below(spread)),
    count: 1 + rng.below(12),
    has_backs: rng.below(2) == 0,
  })
}

test "they still agree after a long day's work" {
  spread = each(20, 60_000)
  var rng = random.new(each(1..=3))
  expect_agreement(random_steps(edit rng, 400, spread))
}

test "the store refuses a change that drops a receipt or a label" {
  var station = Station {}
  _ = station.ask("append a 1 1")
  var after = copy station.state, tx = saved_state.fake_tx("", Moment.epoch())
  if each(true, false) {
    after.receipts.remove(("cam", "0"))
  } else {
    after.catalog = Catalog.new()
  }

  saved_state.run_rules(station.state, after, edit tx)
  expect tx.broken_rule is not none
}

// ## Putting labels on record

// Keeps the labels in `known`, their sides' earlier takes, and the first front of each leaf that
// has one of them or holds a leaf that does.
fn Model.keeping(self, known: Set<Text>) -> Model {
  var leaves = List<Leaf>()
  for at, leaf in @leaves {
    is_known = @leaves[at..@end_of(at)].any(it => (it.fronts + it.backs).any(l => known.has(l)))
    if not is_known { continue }
    last_front = leaf.fronts.find_last_where(label => known.has(label)) else 0
    last_back = leaf.backs.find_last_where(label => known.has(label)) else -1
    leaves.push(Leaf {
      depth: leaf.depth,
      fronts: copy leaf.fronts[..last_front + 1],
      backs: copy leaf.backs[..last_back + 1],
    })
  }

  Model { ..self, leaves }
}

fn all_labels(models: [Model]) -> List<Text> { models.flat_map(model => model.labels()) }

// The server goes back to a backup, and is given a shuffled share of all the labels it had issued.
fn expect_recovery(backed_up: [Step], lost: [Step], later: [Step], edit rng: random.Rng) {
  var restored = Station {}, models = empty_models()
  restored.take_steps(edit models, backed_up)
  var known = Set.of(all_labels(models)), original = copy restored
  saved = copy models
  original.take_steps(edit models, lost)

  one_in = 1 + rng.below(8)
  var listed = all_labels(models).filter(_ => rng.below(one_in) == 0)
  rng.shuffle(edit listed)
  labels = listed.map(text => catalog.read_label(text) else panic("the server issued {text}"))
  expect restored.state.put_some_on_record(labels) == labels.size

  known.extend(listed)
  models = models.map(model => model.keeping(known))
  for at, model in saved { models[at].withdrawn = model.withdrawn }
  expect restored.state.catalog.label_count() == all_labels(models).size
  restored.expect_order(models)
  for earlier in copy restored.history {
    expect restored.send(earlier.id, earlier.request) == earlier.answer
  }

  // The steps need a request that they can repeat.
  expect restored.ask("retake z_p1a1") == :refused(:unknown_label)
  restored.take_steps(edit models, later)
  restored.expect_order(models)
}

test "listed labels bring in just what they should, and later ones sort among them" (
  backed_up: List<Step>,
  lost: List<Step>,
  later: List<Step>,
  seed: u16,
) {
  var rng = random.new(seed)
  expect_recovery(backed_up, lost, later, edit rng)
}

test "they still do after a long day's work is lost" {
  spread = each(20, 60_000)
  var rng = random.new(each(1..=3))
  backed_up = random_steps(edit rng, each(0, 50), spread)
  lost = random_steps(edit rng, 150, spread)
  expect_recovery(backed_up, lost, random_steps(edit rng, 100, spread), edit rng)
}

test "a change stops at the label that fills it" {
  var state = State {}
  labels = ["a_p1as9999", "a_p1as9999", "a_p2a2", "a_p3a1"].filter_map(it => catalog.read_label(it))
  expect state.put_some_on_record(labels) == 3 and state.catalog.label_count() == 10_001
}
