// Works out which template folder each of a branch's folders is.
import ./branches { Branch, Folder, FolderId }
import ./date_hints
import ./decisions { Decisions, Meaning }
import ./evidence { Doubt, Evidence, Position }
import ./resemblance { Gist }
import ./templates { Slot, SlotId, Template }
import ./trees

// A topic is a path of keys with the dates left out. "Finance/Invoices/2023" and
// "2023/Finance/Invoices" are both about "finance/invoices", and the top of a branch is about "".
// A folder's topic and its period together decide its slot, however the branch nests them.
pub type Topic = Text

pub spec fn topic_in(parent: [u8], key: [u8]) -> [u8] {
  if key.size == 0 { parent } else if parent.size == 0 { key } else { parent + "/" + key }
}

fn topic_below(parent: Str, key: Str) -> Topic {
  claim result == topic_in(parent, key)

  if key.is_empty() { parent } else { trees.join(parent, key) }
}

pub data Candidate { topic: Topic, evidence: Evidence }

pub type Finding =
  | expected                   // the template has this name here, or it's a date
  | matched(Candidate)         // an odd folder with a convincing match
  | doubted(Candidate, Doubt)  // an odd folder, and its best match
  | unmatched                  // nothing in the template could be this folder
  | meant(Meaning)             // an odd folder that a `means` line covers
  | called_local(Int)          // this line of the names file calls it local, or a folder above it

// A local folder has no topic. Another has no slot if the template doesn't date it that way.
pub data Match { finding: Finding, topic: Topic? = none, slot: SlotId? = none }

// What the names file changes about a branch's rivals.
pub data Rivalry {
  excused: Set<FolderId> = Set(),  // the folders whose names and contents make them no rival
  claimed: Set<Topic> = Set(),     // the places that a `means` line gives to some folder
}

// A template, indexed by topic, and the names that head office has decided.
pub type Matcher {
  pub readonly template: read Template,
  pub readonly decided: Decisions,
  pub readonly topics: List<Topic>,  // one for each slot
  slots: Map<Topic, List<SlotId>>,
}
  // A slot's topic is the keys of the folders that lead to it.
  claim @topics.size == @template.slots.size
  claim every id, slot in @template.slots { has_topic(id, slot.parent, slot.key, @topics) }

  // The index lists each slot under its topic, and has nothing else.
  claim every topic in @topics { @slots.has(topic) }
  claim every topic, ids in @slots {
    ids.size > 0 and every id in ids { @topics.get(id) == topic }
  }

spec fn has_topic(id: Int, parent: Size?, key: Str, topics: [Topic]) -> Bool {
  0 <= id < topics.size and match parent {
    some(above) => above < id and topics[id] == topic_in(topics[above], key)
    none => topics[id] == key
  }
}

pub fn Matcher.new(template: Template, take decided: Decisions = Decisions {}) -> Matcher {
  claim identical(result.template, template) and identical(result.decided, old decided)

  var topics = List<Topic>(), slots = Map<Topic, List<SlotId>>()
  for id, slot in template.slots {
    topic = topic_below(if slot.parent is some(parent) { topics[parent] } else { "" }, slot.key)
    slots.get_or_insert(topic, []).push(id)
    topics.push(topic)
  }

  Matcher { template, decided, topics, slots }
}

// The topic of the folder that this one is in. `earlier` has the matches of the folders before it.
pub spec fn topic_around(folder: Folder, earlier: [Match]) -> Topic? {
  if folder.parent is some(parent) { earlier.get(parent)?.topic } else { "" }
}

// A folder needs no evidence if the template has its name in its place, or if it's only a date.
// Nothing directly inside a local folder is expected.
pub spec fn Matcher.expects(self, folder: Folder, earlier: [Match]) -> Bool {
  topic_around(folder, earlier) is some(around)
    and (folder.label.key.size == 0
      or any topic in @topics { topic == topic_in(around, folder.label.key) })
}

// A line calls the folder's name local, and the template doesn't have that name in its place.
pub spec fn Matcher.calls_local(self, folder: Folder, earlier: [Match]) -> Bool {
  not @expects(folder, earlier)
    and any key, _ in @decided.local_lines { decisions.is_about(key, folder.label) }
}

// The line has this odd folder's name, and the folder is in its target's usual parent or higher up.
pub spec fn Matcher.covers(self, meaning: Meaning, folder: Folder, earlier: [Match]) -> Bool {
  not @expects(folder, earlier)
    and any key, given in @decided.meanings {
      given == meaning and decisions.is_about(key, folder.label)
    }
    and topic_around(folder, earlier) is some(around)
    and @topics.get(meaning.target) is some(topic)
    and trees.is_within(trees.parent_of(topic), around)
}

// Nothing is guessed about a folder that a line covers. A `means` line only gives it the slot that
// it names, or a date below that, and only if the two paths hint at the same dates.
pub spec fn Matcher.follows_lines(self, folder: Folder, earlier: [Match], found: Match) -> Bool {
  (not @calls_local(folder, earlier) or found.finding is :called_local(_))
    and every _, meaning in @decided.meanings {
      if @covers(meaning, folder, earlier) { found.finding is :meant(_) | :called_local(_) }
    }
    and if found.finding is :meant(meaning) and found.slot is some(slot) {
      @covers(meaning, folder, earlier)
        and @template.is_dated_form(slot, meaning.target)
        and @template.slots.get(meaning.target) is some(target)
        and date_hints.agree(folder.marks.date_hints, target.marks.date_hints)
    }
}

// An expected folder has the topic that its own name spells, a matched one has its match's, one
// that a line covers may have its target's, and no other has any. Any slot that it gets is about
// that topic, and is dated as the folder is.
pub spec fn Matcher.is_placed(self, folder: Folder, earlier: [Match], found: Match) -> Bool {
  has_its_topic = match found.finding {
    :expected => found.topic is some(topic)
      and topic_around(folder, earlier) is some(around)
      and topic == topic_in(around, folder.label.key)
    :matched(best) => found.topic == best.topic
    :meant(meaning) => found.topic is none or found.topic == @topics.get(meaning.target)
    :doubted(_, _) | :unmatched | :called_local(_) => found.topic is none
  }

  has_its_topic
    and @follows_lines(folder, earlier, found)
    and (found.finding is :expected) == @expects(folder, earlier)
    and if found.slot is some(slot) {
      slot < @topics.size
        and found.topic == @topics[slot]
        and @template.slots[slot].dating == folder.label.period.dating()
    }
}

// The evidence is this folder's own, and it's strong. It leads that for every other template
// folder, and is enough for a merge if there's a rival. The two paths hint at the same dates. The
// two names have the same signs, and so do the paths, unless the folder is in the usual parent.
pub spec fn Matcher.is_convincing(
  self,
  survey: Survey,
  rivalry: Rivalry,
  id: Int,
  earlier: [Match],
  best: Candidate,
) -> Bool {
  if not (0 <= id < survey.folders.size) { return false }
  around = topic_around(survey.folders[id], earlier)
  @slots.has(best.topic)
    and @weigh(survey, id, best.topic, position_of(around, best.topic)) == best.evidence
    and best.evidence.is_strong()
    and every topic in @topics {
      if topic != best.topic
          and @weigh(survey, id, topic, position_of(around, topic)) is some(other) {
        best.evidence.leads(other)
      }
    }
    and (best.evidence.outweighs_rival() or not @is_contested(survey, rivalry, id, earlier, best))
    and any at, slot in @template.slots {
      @topics[at] == best.topic
        and date_hints.agree(survey.folders[id].marks.date_hints, slot.marks.date_hints)
        and survey.gists.get(id)?.signs == slot.gist.signs
        and (best.evidence.position is :usual or survey.folders[id].marks.signs == slot.marks.signs)
    }
}

// The folder is inside one that's matched to the same topic, or another folder is a rival.
pub spec fn Matcher.is_contested(
  self,
  survey: Survey,
  rivalry: Rivalry,
  id: FolderId,
  earlier: [Match],
  best: Candidate,
) -> Bool {
  lies_in(survey.folders, id, best.topic, earlier)
    or rivalry.claimed.has(best.topic)
    or any other in 0..survey.own_topics.size {
      not rivalry.excused.has(other) and @is_rival(survey, id, other, best)
    }
}

pub spec fn lies_in(folders: [Folder], id: Int, topic: Str, earlier: [Match]) -> Bool {
  decreases id

  parent = folders.get(id)?.parent else return false
  parent < id and (earlier.get(parent)?.topic == topic or lies_in(folders, parent, topic, earlier))
}

// `other` has the template folder's own name and place. Or else it's another odd folder, neither
// above nor below this one, which has that name or nearly, or is less than 10 points behind.
pub spec fn Matcher.is_rival(
  self,
  survey: Survey,
  id: FolderId,
  other: FolderId,
  best: Candidate,
) -> Bool {
  mine = survey.own_topics.get(id) else return false
  theirs = survey.own_topics.get(other) else return false
  theirs == best.topic
    or (not @slots.has(theirs)
      and not trees.is_within(mine, theirs)
      and not trees.is_within(theirs, mine)
      and @weigh(survey, other, best.topic, :elsewhere) is some(rival)
      and (rival.name is :same | :nearly or rival.likeness() + 10 > best.evidence.likeness()))
}

// The slot has the topic that the folder is expected in or convincingly matched to, or a line
// that covers the folder names it. It has a year and a month just if the folder does.
pub spec fn Matcher.belongs_in(
  self,
  survey: Survey,
  id: Int,
  matches: [Match],
  slot: SlotId,
) -> Bool {
  if not (0 <= id < survey.folders.size and id < matches.size and slot < @topics.size) {
    return false
  }

  folder = survey.folders[id]
  earlier = matches[..id]
  @template.slots[slot].dating == folder.label.period.dating() and match matches[id].finding {
    :expected => topic_around(folder, earlier) is some(around)
      and @topics[slot] == topic_in(around, folder.label.key)
    :matched(best) => @topics[slot] == best.topic
      and @is_convincing(survey, @rivalry_in(matches), id, earlier, best)
    :meant(meaning) =>
      @covers(meaning, folder, earlier) and @template.is_dated_form(slot, meaning.target)
    :doubted(_, _) | :unmatched | :called_local(_) => false
  }
}

// Returns a match for each of the branch's folders, in their order.
pub fn Matcher.match_folders(self, branch: Branch) -> List<Match> {
  claim result.size == branch.folders.size

  claim every id, found in result {
    if found.finding is :matched(best) {
      @is_convincing(Survey(branch), @rivalry_in(result), id, result[..id], best)
    }
  }

  claim every id, folder in branch.folders { @is_placed(folder, result[..id], result[id]) }

  claim every id, found in result {
    if found.slot is some(slot) { @belongs_in(Survey(branch), id, result, slot) }
  }

  // Whether a line covers a folder can rest on its parent's match, and that on the rivals. So this
  // repeats until the matches give the rivals that they were made with. If it starts to go around
  // in a circle, it only adds rivals from then on. Without a names file, it takes one round.
  survey = Survey(branch)
  var assumed = Rivalry {}, tried = List<Rivalry>(), is_circling = false
  loop {
    matches = @match_against(survey, assumed)
    var found = @rivalry_in(matches)
    is_circling = is_circling or tried.has(found)
    if is_circling {
      found.excused = found.excused.intersection(assumed.excused)
      found.claimed.add_all(assumed.claimed)
    }

    if found == assumed { return matches }
    tried.push(replace(edit assumed, found))
  }
}

// A folder that a line covers is only a rival for that line's target, if it has one.
pub fn Matcher.rivalry_in(self, matches: [Match]) -> Rivalry {
  claim every id in result.excused {
    matches.get(id)?.finding is some(:meant(_) | :called_local(_))
  }

  claim every found in matches {
    if found.finding is :meant(meaning) and @topics.get(meaning.target) is some(topic) {
      result.claimed.has(topic)
    }
  }

  var rivalry = Rivalry {}
  for id, found in matches {
    if found.finding is :meant(_) | :called_local(_) { rivalry.excused.add(id) }
    if found.finding is :meant(meaning) { rivalry.claimed.add(@topics[meaning.target]) }
  }

  rivalry
}

fn Matcher.match_against(self, survey: Survey, rivalry: Rivalry) -> List<Match> {
  claim result.size == survey.folders.size
  claim every id, folder in survey.folders { @is_placed(folder, result[..id], result[id]) }
  claim every id, found in result {
    if found.finding is :matched(best) { @is_convincing(survey, rivalry, id, result[..id], best) }
  }

  var matches = List<Match>()
  for id, folder in survey.folders {
    invariant matches.size == id
    invariant every at in 0..id { @is_placed(survey.folders[at], matches[..at], matches[at]) }
    invariant every at in 0..id {
      if matches[at].finding is :matched(best) {
        @is_convincing(survey, rivalry, at, matches[..at], best)
      }
    }

    around: Topic? = if folder.parent is some(parent) { matches[parent].topic } else { "" }
    own_topic = around.map(topic => topic_below(topic, folder.label.key))
    var found = if own_topic is some(topic) and (folder.label.key.is_empty() or @slots.has(topic)) {
      Match { finding: :expected, topic }
    } else if @local_line(folder, matches) is some(number) {
      Match { finding: :called_local(number) }
    } else if @meaning_for(folder, around) is some(meaning) {
      @match_meant(folder, meaning)
    } else {
      @match_odd(survey, rivalry, id, around, matches)
    }

    if found.topic is some(topic) and found.finding is not :meant(_) {
      found.slot = @fitting_slot(
        topic,
        folder,
        if folder.parent is some(parent) { matches[parent].slot } else { none },
      )
    }

    prove @is_placed(folder, matches, found)
    spec before = matches
    matches.push(found)
    prove every at in 0..=id { identical(matches[..at], before[..at]) }
  }

  matches
}

// Returns the number of the line that calls this odd folder local, or else one that it's in.
fn Matcher.local_line(self, folder: Folder, earlier: [Match]) -> Int? {
  if folder.parent is some(parent) and earlier[parent].finding is :called_local(number) {
    return number
  }

  @decided.local_line(folder.label)
}

// A line only covers a folder in its target's usual parent, or higher up the same path.
fn Matcher.meaning_for(self, folder: Folder, around: Topic?) -> Meaning? {
  parent = try around
  @decided.meanings_of(folder.label)
    .first_where(meaning => trees.is_within(trees.parent_of(@topics[meaning.target]), parent))
}

// A line needs no evidence, but it can't change a date. Of the slots that have its target's topic,
// it only names the target and the dates below that.
fn Matcher.match_meant(self, folder: Folder, meaning: Meaning) -> Match {
  if not folder.marks.are_kept_by(@template.slots[meaning.target].marks, may_change_signs: true) {
    return Match { finding: :meant(meaning) }
  }

  topic = @topics[meaning.target]
  slot = @slots[topic].first_where(id => {
    @template.slots[id].dating == folder.label.period.dating()
      and @template.named_slot(id) == meaning.target
  })

  Match { finding: :meant(meaning), topic, slot }
}

// Where the template has two slots that would do, a folder stays in the one that it's in.
pub fn Matcher.fitting_slot(self, topic: Str, folder: Folder, parent: SlotId?) -> SlotId? {
  // A folder's slot has a year and a month only if the folder has them, and drops neither.
  claim if result is some(id) { @template.slots[id].dating == folder.label.period.dating() }
  claim if result is some(id) { @topics[id] == topic }

  fitting =
    (try @slots.get(topic)).filter(id => @template.slots[id].dating == folder.label.period.dating())
  fitting.first_where(id => @template.slots[id].parent == parent) else fitting.first()
}

// What's worked out once for each folder of a branch.
pub type Survey {
  folders: [Folder],
  gists: List<Gist>,
  // The topics that the folders' own names spell. "2023/Bills" and "2024/Bills" have the same one,
  // so they count as one folder and aren't rivals.
  own_topics: List<Topic>,
}

pub fn Survey.new(branch: Branch) -> Survey {
  claim identical(result.folders, branch.folders)
  claim result.own_topics.size == branch.folders.size and result.gists.size == branch.folders.size
  claim every id, folder in branch.folders {
    result.gists[id] == Gist(folder.label)
      and has_topic(id, folder.parent, folder.label.key, result.own_topics)
  }

  var own_topics = List<Topic>()
  for folder in branch.folders {
    above = if folder.parent is some(parent) { own_topics[parent] } else { "" }
    own_topics.push(topic_below(above, folder.label.key))
  }

  Survey {
    folders: branch.folders,
    gists: branch.folders.map(folder => Gist(folder.label)),
    own_topics,
  }
}

// `around` is the topic of the folder's parent, and `earlier` has the matches of all its ancestors.
fn Matcher.match_odd(
  self,
  survey: Survey,
  rivalry: Rivalry,
  id: FolderId,
  around: Topic?,
  earlier: [Match],
) -> Match {
  proved require id < survey.folders.size and around == topic_around(survey.folders[id], earlier)
  claim result.slot is none and result.finding is not :expected
  claim result.topic == if result.finding is :matched(best) { some(best.topic) } else { none }
  claim if result.finding is :matched(best) { @is_convincing(survey, rivalry, id, earlier, best) }

  var candidates = List<Candidate>()
  for topic, _ in @slots {
    invariant every each in candidates {
      @slots.has(each.topic)
        and @weigh(survey, id, each.topic, position_of(around, each.topic)) == each.evidence
    }

    invariant every done, _ in @slots {
      if not _rest.has(done) and @weigh(survey, id, done, position_of(around, done)) is not none {
        any each in candidates { each.topic == done }
      }
    }

    if @weigh(survey, id, topic, position_of(around, topic)) is some(evidence) {
      candidates.push(Candidate { topic, evidence })
    }
  }

  best_at = candidates.find_max_by(each => each.evidence.score())
    else return Match { finding: :unmatched }
  spec all = candidates
  best = candidates.swap_remove(best_at)
  others = candidates.map(each => each.evidence)
  prove every each in all { each.topic == best.topic or others.has(each.evidence) }
  prove every topic in @topics {
    if topic != best.topic
        and @weigh(survey, id, topic, position_of(around, topic)) is some(other) {
      others.has(other)
    }
  }

  // The usual parent only has other signs if a line has matched it, and then those may change.
  is_in_usual_parent = best.evidence.position is :usual
  if not survey.folders[id].marks.are_kept_by(@slot_naming(best.topic).marks, is_in_usual_parent) {
    return Match { finding: :unmatched }
  }

  // Looking for a rival is slow, and can't help a match that's in doubt without one.
  has_rival = evidence.doubt(best.evidence, others, false) is none
    and (is_inside(survey, id, best.topic, earlier) or @has_rival(survey, rivalry, id, best))
  match evidence.doubt(best.evidence, others, has_rival) {
    some(doubt) => Match { finding: :doubted(best, doubt) }
    none => Match { topic: best.topic, finding: :matched(best) }
  }
}

fn position_of(around: Topic?, topic: Str) -> Position {
  parent = around else return :elsewhere
  if parent == trees.parent_of(topic) { return :usual }
  if trees.is_within(topic, parent) { :nearby } else { :elsewhere }
}

// The first slot of a topic is the one that names it, and the others are dates.
fn Matcher.slot_naming(self, topic: Str) -> read Slot { @template.slots[@slots[topic][0]] }

// Returns none if the folder can't be about this topic.
fn Matcher.weigh(self, survey: Survey, id: FolderId, topic: Str, position: Position) -> Evidence? {
  slot = @slot_naming(topic)
  folder = survey.folders[id]
  if slot.key.is_empty() or folder.label.key.is_empty() { return none }
  name = try resemblance.compare(survey.gists[id], slot.gist)
  Evidence { name, position, contents: folder.contents.likeness(slot.contents) }
}

// Is one of the folder's ancestors already matched to this topic?
fn is_inside(survey: Survey, id: FolderId, topic: Str, earlier: [Match]) -> Bool {
  claim if lies_in(survey.folders, id, topic, earlier) { result }

  parent = survey.folders[id].parent else return false
  earlier[parent].topic == topic or is_inside(survey, parent, topic, earlier)
}

// Is another folder the template's, by its name or by a line, or about as like it as this one?
fn Matcher.has_rival(
  self,
  survey: Survey,
  rivalry: Rivalry,
  id: FolderId,
  best: Candidate,
) -> Bool {
  claim if rivalry.claimed.has(best.topic) { result }
  claim every other in 0..survey.own_topics.size {
    if not rivalry.excused.has(other) and @is_rival(survey, id, other, best) { result }
  }

  if rivalry.claimed.has(best.topic) { return true }
  mine = survey.own_topics[id]
  for other, theirs in survey.own_topics {
    if rivalry.excused.has(other) { continue }
    if theirs == best.topic { return true }
    if trees.is_within(mine, theirs) or @slots.has(theirs) { continue }
    rival = @weigh(survey, other, best.topic, :elsewhere) else continue

    // A folder shares its contents with its own subfolders, so one of those has to be well ahead.
    lead = rival.likeness() - best.evidence.likeness()
    is_close = if trees.is_within(theirs, mine) {
      lead >= evidence.margin
    } else {
      lead > -evidence.margin
    }

    if is_close or rival.name is :same | :nearly { return true }

    // "Party/Photos" may have the name, but "Pics" could still be the real one.
    could_convince = rival.likeness() + Position.usual.points >= evidence.score_to_move
    if best.evidence.position is :elsewhere
        and could_convince
        and not trees.is_within(theirs, mine) {
      return true
    }
  }

  false
}
