// Compares folders' listings with a model that is written from the README's rules for folders, and
// knows nothing of ranges. As in model.tests, it keeps every report, and puts a page where its look
// was opened.

import reconcile {
  KeyRange, Look, Observed, OutsideRange, WantedMap, report_folder, report_folder_page, with_prefix,
}

type Files = WantedMap<Text, Bool>

// "." and "0" are just before and after "/", so these keys lie on both sides of each folder's ends.
const all_keys: List<Text> = [
  "", "/", "d", "d.", "d./a", "d/", "d//", "d/a", "d/s", "d/s/", "d/s/a", "d/s0", "d0", "d0/a",
]

const all_folders: List<Text> = ["", "/", "d./", "d/", "d//", "d/s/", "d0/"]

// Chooses an item of a list, counting back from its end.
type Pick = u8

fn position(size: Size, pick: Pick) -> Int { size - 1 - Int(pick) % size }

fn chosen(texts: [Text], pick: Pick) -> Text { texts[position(texts.size, pick)] }

// What a device holds. It may have folders with nothing in them.
type Tree { files: List<(Pick, Bool)> = [], empty_folders: List<Pick> = [] }

fn Tree.listing(self) -> Map<Text, Bool> {
  Map.of(@files, ((pick, value)) => (chosen(all_keys, pick), value))
}

fn Tree.answer(self, folder: Str) -> (Map<Text, Bool>, List<Text>) {
  depth = folder.count("/")
  paths = @listing().keys() + @empty_folders.map(pick => chosen(all_folders, pick))
  children =
    all_folders.filter(child => child.starts_with(folder) and child.count("/") == depth + 1)
  (
    @listing().filter((key, _) => key.starts_with(folder) and key.count("/") == depth),
    paths.flat_map(path => children.filter(child => path.starts_with(child))),
  )
}

type Step =
  | want(Pick, Bool)
  | unwant(Pick)
  | report(Pick, Bool)
  | report_absent(Pick)
  | forget(Pick)
  | forget_prefix(Pick)
  | list_folder(Pick, Tree)
  | open_look(Pick)
  | open_look_at_all
  | folder_page(Pick, Pick, Tree)
  | whole_page(Pick, Tree)
  | close_look(Pick)

type Opening { prefix: Text, moment: Int, look: Look<Text> }

type Pair {
  map: Files = Files.new(),
  openings: List<Opening> = [],
  history: List<Map<Text, Observed<Bool>>> = [],  // The reports that count as made at each moment.
}

fn Pair.new_moment(edit self) -> Int {
  @history.push(Map())
  @history.size - 1
}

fn Pair.see(edit self, key: Str, observed: Observed<Bool>) {
  moment = @new_moment()
  @history[moment][key] = observed
}

fn Pair.see_all(edit self, moment: Int, listing: Map<Text, Bool>, covers: fn(Text) -> Bool) {
  for key in all_keys.filter(covers) {
    @history[moment][key] = if listing.get(key) is some(value) { :present(value) } else { :absent }
  }
}

fn speaks_for(folder: Str, subfolders: [Text], key: Str) -> Bool {
  key.starts_with(folder) and not subfolders.any(subfolder => key.starts_with(subfolder))
}

fn Pair.apply(edit self, step: Step) {
  match step {
    :want(key, value) => @map.want(chosen(all_keys, key), value)
    :unwant(key) => @map.unwant(chosen(all_keys, key))
    :report(key, value) => {
      @map.report(chosen(all_keys, key), value)
      @see(chosen(all_keys, key), :present(value))
    }
    :report_absent(key) => {
      @map.report_absent(chosen(all_keys, key))
      @see(chosen(all_keys, key), :absent)
    }
    :forget(key) => {
      @map.forget(chosen(all_keys, key))
      @see(chosen(all_keys, key), :unknown)
    }
    :forget_prefix(pick) => {
      prefix = chosen(all_keys, pick)
      @map.forget_range(with_prefix(prefix))
      for key in all_keys.filter(key => key.starts_with(prefix)) { @see(key, :unknown) }
    }
    :list_folder(pick, tree) => {
      folder = chosen(all_folders, pick)
      (files, subfolders) = tree.answer(folder)
      report_folder(edit @map, folder, files, subfolders)
      @see_all(@new_moment(), files, key => speaks_for(folder, subfolders, key))
    }
    :open_look(prefix) => @open_look(chosen(all_keys, prefix))
    :open_look_at_all => @open_look("")
    :folder_page(look, folder, tree) => @folder_page(look, chosen(all_folders, folder), tree)
    :whole_page(look, tree) => {
      opening = @opening(look) else return
      listing = tree.listing().filter((key, _) => key.starts_with(opening.prefix))
      @map.report_page(opening.look, KeyRange {}, listing)
      @see_all(opening.moment, listing, key => key.starts_with(opening.prefix))
    }
    :close_look(look) => if not @openings.is_empty() {
      @map.close_look(@openings.remove(position(@openings.size, look)).look)
    }
  }
}

fn Pair.opening(self, pick: Pick) -> Opening? {
  if @openings.is_empty() { none } else { @openings[position(@openings.size, pick)] }
}

fn Pair.open_look(edit self, prefix: Str) {
  moment = @new_moment()
  @openings.push(Opening { prefix, moment, look: @map.open_look(with_prefix(prefix)) })
}

fn Pair.folder_page(edit self, pick: Pick, folder: Str, tree: Tree) {
  Opening { prefix, moment, look } = @opening(pick) else return
  (files, subfolders) = tree.answer(folder)
  inside = files.filter((key, _) => key.starts_with(prefix))
  if inside != files {
    expect report_folder_page(edit @map, look, folder, files, subfolders) fails OutsideRange {}
    @expect_agreement()
  }

  report_folder_page(edit @map, look, folder, inside, subfolders)
  @see_all(moment, inside, key => key.starts_with(prefix) and speaks_for(folder, subfolders, key))
}

fn Pair.expect_agreement(self) {
  for key in all_keys {
    latest = @history.last_where(reports => reports.has(key))
    expect @map.observed(key) == (latest?.get(key) else :unknown)
  }

  expect @map.look_count() == @openings.size
}

test "folders' listings and pages agree with the model, among other news" (steps: List<Step>) {
  var pair = Pair {}
  for step in steps {
    pair.apply(step)
    pair.expect_agreement()
  }
}

// A generated list seldom brings several kinds of news to one key, in just the wrong order.
fn expect_agreement_after_any(pair: Pair, steps: [Step], depth: Int) {
  if depth == 0 { return }
  for step in steps {
    var next = copy pair
    next.apply(step)
    next.expect_agreement()
    expect_agreement_after_any(next, steps, depth - 1)
  }
}

fn pick_of(texts: [Text], text: Text) -> Pick {
  u8(texts.reversed().find(text) else panic("the text is in the list"))
}

test "with two looks open, the map agrees after any four steps at a key in a subfolder" {
  key = pick_of(all_keys, "d/a")
  (top, folder) = (pick_of(all_folders, ""), pick_of(all_folders, "d/"))
  tree = Tree { files: [(key, true)] }
  var steps: List<Step> = [
    :want(key, true),
    :unwant(key),
    :report(key, false),
    :report_absent(key),
    :forget(key),
    :forget_prefix(key),
    :list_folder(top, Tree {}),
    :list_folder(top, tree),
    :open_look_at_all,
  ]
  for look in [u8(0), 1] {
    steps.append([:folder_page(look, top, Tree {}), :folder_page(look, folder, tree)])
  }

  var pair = Pair {}
  for _ in 0..2 { pair.apply(:open_look_at_all) }
  expect_agreement_after_any(pair, steps, 4)
}

test "after any steps, a walk of a tree observes what one complete listing would" (
  steps: List<Step>,
  tree: Tree,
  is_paged: Bool,
) {
  var pair = Pair {}
  pair.apply(:open_look_at_all)
  for step in steps { pair.apply(step) }

  // The oldest look at all keys may have newer news, which both ways have to leave alone.
  pair.apply(:open_look_at_all)
  look = pair.openings.filter(opening => opening.prefix == "")[0].look
  var walked = copy pair.map, listed = copy pair.map
  var waiting: List<Text> = [""]
  while waiting.pop() is some(folder) {
    (files, subfolders) = tree.answer(folder)
    if is_paged {
      report_folder_page(edit walked, look, folder, files, subfolders)
    } else {
      report_folder(edit walked, folder, files, subfolders)
    }

    waiting.extend(Set.of(subfolders).keys())
  }

  if is_paged {
    listed.report_page(look, KeyRange {}, tree.listing())
  } else {
    listed.report_listing(KeyRange {}, tree.listing())
  }

  for key in all_keys + ["d/s/t/u", "z/z"] {
    expect walked.observed(key) == listed.observed(key) and walked.status(key) == listed.status(key)
  }

  expect walked.next(all_keys.size) == listed.next(all_keys.size)
}
