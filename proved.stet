// Laws about any series of calls, in the words of the spec. Each function makes the real calls, and
// is only here for its proof.

// The calls here take any arguments, so this refuses a `require` that a user could break.
must only panic explicitly

part proofs/walks

import ./folders { covers, is_file_key, is_well_formed }
import ./reconcile {
  KeyRange, Look, Observed, Status, WantedMap, Work, report_folder, report_folder_page, with_prefix,
}

pub type Files = WantedMap<Text, Int>

pub type Call =
  | want(Text, Int)
  | unwant(Text)
  | report(Text, Int)
  | report_absent(Text)
  | forget(Text)
  | report_listing(KeyRange<Text>, Map<Text, Int>)
  | forget_range(KeyRange<Text>)
  | start(Text)
  | finish(Work<Text, Int>)
  | release(Work<Text, Int>)
  | open_look(KeyRange<Text>)
  | report_page(Look<Text>, KeyRange<Text>, Map<Text, Int>)
  | close_look(Look<Text>)
  | report_folder(Text, Map<Text, Int>, List<Text>)
  | report_folder_page(Look<Text>, Text, Map<Text, Int>, List<Text>)

// What a page says, whichever of the two calls reports it.
pub data Answer { scope: Scope, listing: Map<Text, Int> }
pub type Scope = range(KeyRange<Text>) | folder(Text, List<Text>)

// A key is judged absent only by an explicit report, or by a listing or a page that covers it.
pub fn is_absent_only_if_told(name: Str, calls: [Call], key: Text) -> Files {
  claim if result.observed(key) is :absent or result.status(key) == :missing {
    any call in calls { says_absent(call, name, key) }
  }

  var files = Files.new(name)
  for call in calls { make(edit files, call) }

  files
}

// A listing of one folder never says anything about a key outside it, and leaves none inside it
// unknown.
pub fn lists_just_its_folder(edit files: Files, folder: Str, listing: Map<Text, Int>) {
  claim succeeds == every key, _ in listing { key.starts_with(folder) }
  claim every key: Text {
    if succeeds and key.starts_with(folder) {
      files.observed(key) == if listing.get(key) is some(value) { :present(value) } else { :absent }
    } else {
      files.observed(key) == (old files).observed(key)
    }
  }

  files.report_listing(with_prefix(folder), listing)
}

// A range that is given no ends has every key.
pub proof fn open_range_has_every_key(key: Text) { claim KeyRange<Text> {}.has(key) }

// Whatever happens between its start and its finish, work settles a key only if the value that was
// wanted at the start is the one that's wanted now. If it is, that leaves the key nothing to do.
pub fn settles_only_if_current(edit files: Files, key: Text, calls: [Call]) {
  claim if succeeds {
    if files.wanted(key) != (old files).wanted(key) {
      files.status(key) != :settled and files.is_ready(key)
    } else if files.wanted(key) is none {
      files.status(key) is none
    } else {
      files.status(key) == :settled
    }
  }

  work = files.start(key)
  for call in calls { make(edit files, call) }
  files.finish(work)
}

// Until its work is finished or released, a key can't be given to a second worker, and the first
// worker's own finish isn't refused, whatever other maps' work is offered meanwhile.
pub fn work_stays_in_progress(edit files: Files, key: Text, calls: [Call]) -> Work<Text, Int> {
  claim succeeds == (old files).is_ready(key)
  claim if succeeds and not calls.any(call => ends_work_on(call, (old files).name(), key)) {
    not files.is_ready(key) and files.is_in_progress(result)
  }

  work = files.start(key)
  for call in calls { make(edit files, call) }

  work
}

// Whatever two maps hold, if their names differ, one never takes work that the other gave out, and
// is left exactly as it was.
pub fn refuses_foreign_work(edit files: Files, edit other: Files, key: Text, has_succeeded: Bool) {
  claim if files.name() != other.name() { fails and identical(files, old files) }
  claim if files.name() != other.name() and (old other).is_ready(key) { fails :wrong_map }

  work = other.start(key)
  if has_succeeded { files.finish(work) } else { files.release(work) }
}

// Once work has been finished or released, it can never end a later attempt or report anything.
pub fn ended_work_stays_ended(
  edit files: Files,
  work: Work<Text, Int>,
  has_succeeded: Bool,
  calls: [Call],
) {
  claim if (old files).is_in_progress(work) { not files.is_in_progress(work) }

  if has_succeeded { files.finish(work) } else { files.release(work) }
  for call in calls {
    invariant files.has_ended(work)

    make(edit files, call)
  }
}

// Once a call has brought news of a key, no page of a look that was already open changes that key,
// whatever comes in between.
pub fn page_keeps_newer_news(
  edit files: Files,
  look: Look<Text>,
  news: Call,
  calls: [Call],
  answer: Answer,
  key: Text,
) -> Observed<Int> {
  spec is_newer = (old files).is_open(look) and is_news(news, look, key)
  claim if succeeds and is_newer { files.observed(key) == result }

  attempt(edit files, news)
  make_each(edit files, calls)
  before_page = files.observed(key)
  report_answer(edit files, look, answer)
  before_page
}

// So a page never undoes work that finished after its look was opened, whenever that work started.
// The key keeps its status, so it's neither given out again nor settled by mistake.
pub fn page_never_undoes_work(
  edit files: Files,
  look_range: KeyRange<Text>,
  earlier: [Call],
  work: Work<Text, Int>,
  later: [Call],
  answer: Answer,
) -> Bool {
  claim if succeeds { result }

  look = files.open_look(look_range)
  make_each(edit files, earlier)
  files.finish(work)
  make_each(edit files, later)
  prove if files.is_open(look) { files.has_newer_news(look, work.key) }
  before_page = (files.observed(work.key), files.status(work.key))
  report_answer(edit files, look, answer)
  (files.observed(work.key), files.status(work.key)) == before_page
}

// A page sets each key that it covers, unless a call since its look's opening was news of that key.
// It never sets one that it doesn't cover.
pub fn page_sets_every_other_key(
  edit files: Files,
  look_range: KeyRange<Text>,
  calls: [Call],
  answer: Answer,
  key: Text,
) -> (Look<Text>, Observed<Int>) {
  claim if succeeds and result is (look, before_page) {
    if not (look_range.has(key) and answer.scope.has(key)) {
      files.observed(key) == before_page
    } else if every call in calls { not is_news(call, look, key) } {
      files.observed(key)
        == if answer.listing.get(key) is some(value) { :present(value) } else { :absent }
    }
  }

  look = files.open_look(look_range)
  make_each(edit files, calls)
  before_page = files.observed(key)
  report_answer(edit files, look, answer)
  (look, before_page)
}

pub data Page { look: Look<Text>, answer: Answer }

// Swapping two looks' pages changes neither what is observed, nor what any later page will set.
pub fn order_of_pages_makes_no_difference(files: Files, a: Page, b: Page) -> (Files, Files) {
  claim if succeeds and a.look.is_older_than(b.look) {
    result.0.observes_the_same_as(result.1) and result.0.has_the_same_news_as(result.1)
  }

  var a_first = copy files, b_first = copy files
  report_answer(edit a_first, a.look, a.answer)
  report_answer(edit a_first, b.look, b.answer)
  report_answer(edit b_first, b.look, b.answer)
  report_answer(edit b_first, a.look, a.answer)
  (a_first, b_first)
}

// Once a look has been closed, it never passes for a later one.
pub fn closed_look_stays_closed(edit files: Files, page: Page, calls: [Call]) {
  claim if (old files).is_open(page.look) { fails :already_closed }

  files.close_look(page.look)
  make_each(edit files, calls)
  report_answer(edit files, page.look, page.answer)
}

pub data FolderListing { folder: Text, files: Map<Text, Int>, subfolders: List<Text> }

// Whatever the map held, reporting every folder of an unchanging tree leaves it observing just what
// one complete listing would. The folders may come in any order, and more than once.
pub fn walk_equals_one_listing(
  files: Files,
  tree: Map<Text, Int>,
  walk: [FolderListing],
) -> (Files, Files) {
  claim if is_walk_of(tree, walk) { succeeds and result.0.observes_the_same_as(result.1) }

  var walked = copy files, listed = copy files
  listed.report_listing(KeyRange {}, tree)
  for at, step in walk {
    invariant every key: Text {
      if is_walk_of(tree, walk) and reaches(walk[..at], key) {
        walked.observed(key) == listed.observed(key)
      }
    }

    report_folder(edit walked, step.folder, step.files, step.subfolders)
  }

  proof walk_reaches_every_key(tree, walk)
  (walked, listed)
}

// A key that is neither wanted nor present has no row, unless it was reported absent or forgotten
// by name.
pub fn keeps_a_row_only_if_needed(name: Str, calls: [Call], key: Text) -> Files {
  claim if result.has_row(key) and result.status(key) is none {
    any call in calls { singles_out(call, name, key) }
  }

  var files = Files.new(name)
  for at, call in calls {
    invariant files.has_no_needless_row()
    invariant if files.is_singled_out(key) or files.was_forgotten_by_name(key) {
      any earlier in calls[..at] { singles_out(earlier, name, key) }
    }

    make(edit files, call)
  }

  files
}

// A count is the length of a list that has each key with that status once, and no other.
pub fn counted_keys(files: Files, status: Status) -> List<Text> {
  claim result.size == files.count(status)
  claim every key: Text { result.has(key) == (files.status(key) == status) }
  claim every j in 0..result.size {
    every i in 0..j { result[i] != result[j] }
  }

  files.keys(status)
}

// A caller who stops when the map is done leaves nothing behind, as far as the reports go.
pub fn done_means_as_wanted(files: Files) -> Bool {
  claim if result {
    every key: Text {
      if files.wanted(key) is some(value) {
        files.observed(key) == :present(value)
      } else {
        files.observed(key) is not :present(_)
      }
    }
  }

  files.is_done()
}

// If no other work is in progress, one pass that finishes each key that `next` gives leaves the map
// done. This is the README's loop.
pub fn one_pass_is_enough(edit files: Files) {
  spec was_idle = every key: Text { (old files).work_on(key) is none }
  claim succeeds
  claim if was_idle { files.is_done() }

  var after: Text? = none
  while files.next(1, after) is [key] {
    invariant if was_idle {
      every other: Text { files.work_on(other) is none }
    }

    invariant every other: Text {
      if after is some(last) and other <= last { not files.is_ready(other) }
    }

    after = key
    files.finish(files.start(key))
  }
}

// A caller who isn't done is never left with nothing to start and nothing to wait for.
pub fn is_never_stuck(files: Files) -> Bool {
  claim result

  files.is_done() or not files.next(1).is_empty() or not files.all_work().is_empty()
}

// No edit hangs. It can't also be claimed never to panic, since its counts of keys, attempts and
// looks have no limit but their types'. test/no_panics.sh checks that nothing else can.
pub fn every_edit_ends(edit files: Files, call: Call) {
  claim terminates

  make(edit files, call)
}

pub fn every_read_returns(files: Files, key: Text, status: Status, limit: Size, after: Text?) {
  claim never panics
  claim terminates

  _ = (files.status(key), files.wanted(key), files.observed(key), with_prefix(key))
  _ = (files.keys(status, limit, after), files.count(status))
  _ = (files.next(limit, after), files.ready_count(), files.is_done())
  _ = (files.work_on(key), files.all_work(), files.work_count(), files.name())
  _ = (files.all_looks(), files.look_count())
}

// A claim is proved only for the types that it's used with. The laws above use Text keys, and this
// adds the kinds of key whose proofs go differently, since a caller's own claims may need those.
pub fn uses_other_keys(number: Int, path: List<Text>) {
  make_every_edit(number)
  make_every_edit(path)
}

fn make_every_edit<K: Key + Ordered + Copy + Owned>(key: K) {
  var map = WantedMap<K, Int>.new()
  look = map.open_look(KeyRange {})
  map.want(key, 1)
  map.forget(key)
  map.forget_range(KeyRange {})
  map.report_listing(KeyRange {}, Map())
  map.finish(map.start(key))
  map.report_page(look, KeyRange {}, Map())
  map.close_look(look)
  map.unwant(key)
}

// Finishing a removal is an explicit report that the key is gone, unless it was another map's.
spec fn says_absent(call: Call, map_name: Str, key: Text) -> Bool {
  match call {
    :report_absent(reported) => reported == key
    :report_listing(range, listing) => range.has(key) and not listing.has(key)
    :report_page(look, range, listing) =>
      look.map_name == map_name and look.range.has(key) and range.has(key) and not listing.has(key)
    :report_folder(folder, listing, subfolders) =>
      covers(folder, subfolders, key) and not listing.has(key)
    :report_folder_page(look, folder, listing, subfolders) => look.map_name == map_name
      and look.range.has(key)
      and covers(folder, subfolders, key)
      and not listing.has(key)
    :finish(work) => work.map_name == map_name and work.key == key and work.wanted is none
    else => false
  }
}

spec fn singles_out(call: Call, map_name: Str, key: Text) -> Bool {
  match call {
    :report_absent(named) | :forget(named) => named == key
    :finish(work) => work.map_name == map_name and work.key == key and work.wanted is none
    else => false
  }
}

spec fn ends_work_on(call: Call, map_name: Str, key: Text) -> Bool {
  match call {
    :finish(work) | :release(work) => work.map_name == map_name and work.key == key
    else => false
  }
}

// Whether a call, if it's made after a look's opening and isn't refused, is newer news of a key.
spec fn is_news(call: Call, look: Look<Text>, key: Text) -> Bool {
  match call {
    :report(named, _) | :report_absent(named) | :forget(named) => named == key
    :report_listing(range, _) | :forget_range(range) => range.has(key)
    :finish(work) => work.key == key
    :report_page(source, range, _) =>
      look.is_older_than(source) and source.range.has(key) and range.has(key)
    :report_folder(folder, _, subfolders) => covers(folder, subfolders, key)
    :report_folder_page(source, folder, _, subfolders) =>
      look.is_older_than(source) and source.range.has(key) and covers(folder, subfolders, key)
    :want(_, _) | :unwant(_) | :start(_) | :release(_) | :open_look(_) | :close_look(_) => false
  }
}

// Whether these are true listings of a tree's top, and of each subfolder that one of them names.
spec fn is_walk_of(tree: Map<Text, Int>, walk: [FolderListing]) -> Bool {
  visits(walk, "") and every step in walk {
    step.is_true_of(tree) and every subfolder in step.subfolders { visits(walk, subfolder) }
  }
}

spec fn visits(walk: [FolderListing], folder: Str) -> Bool {
  any step in walk { step.folder == folder }
}

// It has just the folder's files, and names each subfolder that has any. It may name empty ones.
spec fn FolderListing.is_true_of(self, tree: Map<Text, Int>) -> Bool {
  is_well_formed(@folder, @files, @subfolders) and every key: Text {
    if is_file_key(@folder, key) {
      @files.get(key) == tree.get(key)
    } else if tree.has(key) and key.starts_with(@folder) {
      any subfolder in @subfolders { key.starts_with(subfolder) }
    } else {
      true
    }
  }
}

spec fn Scope.has(self, key: Text) -> Bool {
  match self {
    :range(range) => range.has(key)
    :folder(folder, subfolders) => covers(folder, subfolders, key)
  }
}

inline fn report_answer(edit files: Files, look: Look<Text>, answer: Answer) {
  match answer.scope {
    :range(range) => files.report_page(look, range, answer.listing)
    :folder(folder, subfolders) =>
      report_folder_page(edit files, look, folder, answer.listing, subfolders)
  }
}

fn make_each(edit files: Files, calls: [Call]) {
  claim files.name() == (old files).name() and files.reopens_no_look_of(old files)
  claim every look: Look<Text>, key: Text {
    if (old files).is_open(look) and files.is_open(look) {
      if (old files).has_newer_news(look, key) {
        files.has_newer_news(look, key)
      } else if files.has_newer_news(look, key) {
        any call in calls { is_news(call, look, key) }
      }
    }
  }

  for call in calls {
    invariant every look: Look<Text> {
      if (old files).is_open(look) { files.is_open(look) or files.has_closed(look) }
    }

    make(edit files, call)
  }
}

fn make(edit files: Files, call: Call) {
  claim files.name() == (old files).name()
  claim every key: Text {
    if files.observed(key) is :absent {
      (old files).observed(key) is :absent or says_absent(call, files.name(), key)
    }
  }

  claim every work: Work<Text, Int> {
    if (old files).has_ended(work) { files.has_ended(work) }
  }

  claim every work: Work<Text, Int> {
    if (old files).is_in_progress(work) {
      files.is_in_progress(work) or ends_work_on(call, files.name(), work.key)
    }
  }

  claim if (old files).has_no_needless_row() { files.has_no_needless_row() }
  claim every key: Text {
    if files.is_singled_out(key) {
      (old files).is_singled_out(key)
        or singles_out(call, files.name(), key)
        or (call is :report_page(_, _, _)
            | :report_folder(_, _, _)
            | :report_folder_page(_, _, _, _)
          and (old files).was_forgotten_by_name(key))
    }
  }

  claim every key: Text {
    if files.was_forgotten_by_name(key) {
      (old files).was_forgotten_by_name(key) or singles_out(call, files.name(), key)
    }
  }

  claim files.reopens_no_look_of(old files)
  claim every look: Look<Text> {
    if (old files).is_open(look) { files.is_open(look) or files.has_closed(look) }
  }

  claim every look: Look<Text>, key: Text {
    if files.is_open(look)
        and files.has_newer_news(look, key) != (old files).has_newer_news(look, key) {
      files.has_newer_news(look, key) and is_news(call, look, key)
    }
  }

  attempt(edit files, call) catch _ {}
}

// Unlike `make`, this passes on a refusal.
inline fn attempt(edit files: Files, call: Call) {
  match call {
    :want(key, value) => files.want(key, value)
    :unwant(key) => files.unwant(key)
    :report(key, value) => files.report(key, value)
    :report_absent(key) => files.report_absent(key)
    :forget(key) => files.forget(key)
    :report_listing(range, listing) => files.report_listing(range, listing)
    :forget_range(range) => files.forget_range(range)
    :start(key) => _ = files.start(key)
    :finish(work) => files.finish(work)
    :release(work) => files.release(work)
    :open_look(range) => _ = files.open_look(range)
    :report_page(look, range, listing) => files.report_page(look, range, listing)
    :close_look(look) => files.close_look(look)
    :report_folder(folder, listing, subfolders) =>
      report_folder(edit files, folder, listing, subfolders)
    :report_folder_page(look, folder, listing, subfolders) =>
      report_folder_page(edit files, look, folder, listing, subfolders)
  }
}
