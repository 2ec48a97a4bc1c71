// A passage, its progress, and the counting of its words.
import json { Json }
import server/store
import ./crew { Role }

pub type Words = Int where 0 <= it <= 1_000_000
pub type SomeWords = Int where 1 <= it <= 1_000_000
pub type Percent = Int where 0 <= it <= 100

// The size of a passage's text. The discount is taken off its repeated words.
pub data Source { words: SomeWords, repeated_words: Words = 0, discount_percent: Percent = 0 }
  where @repeated_words <= @words, "can't have more repeated words than words"

pub Source is Json

// How much work the text is. It's rounded up, and even a passage that's all free needs a look.
pub fn Source.weighted_words(self) -> Int {
  claim 1 <= result <= @words
  claim result >= @words - @repeated_words
  claim result == max(
    (100 * (@words - @repeated_words) + (100 - @discount_percent) * @repeated_words).ceil_div(100),
    1,
  )

  max(@words - @repeated_words * @discount_percent / 100, 1)
}

pub table Stage | role: Role {
  translation   | :translator
  review        | :reviewer
}

// `translated` and `reviewed` are running totals of plain words, for this revision of the text.
pub type Passage {
  pub title: Text,
  pub translator: Text,
  pub reviewer: Text,
  pub readonly source: Source,
  pub readonly revision: Int = 1,
  pub readonly translated: Words = 0,
  pub readonly reviewed: Words = 0,
}
  claim @reviewed <= @translated <= @source.words

pub Passage is Equal, store.Row

pub fn Passage.new(title: Str, source: Source, translator: Str, reviewer: Str) -> Passage {
  Passage { title, source, translator, reviewer }
}

pub fn Passage.person(self, stage: Stage) -> Str {
  match stage {
    :translation => @translator
    :review => @reviewer
  }
}

pub fn Passage.words_done(self, stage: Stage) -> Words {
  match stage {
    :translation => @translated
    :review => @reviewed
  }
}

// The weighted words still to do. Repeated text is taken to be spread evenly through the passage.
pub fn Passage.work_left(self, stage: Stage) -> Int {
  claim 0 <= result <= @source.words
  claim (result == 0) == (@words_done(stage) == @source.words)
  claim (result - 1) * @source.words
    < @source.weighted_words() * (@source.words - @words_done(stage))
    <= result * @source.words

  (@source.weighted_words() * (@source.words - @words_done(stage))).ceil_div(@source.words)
}

// The weighted words that have been translated, rounded down.
pub fn Passage.work_translated(self) -> Size {
  claim result * @source.words
    <= @source.weighted_words() * @translated
    < (result + 1) * @source.words

  @source.weighted_words() - @work_left(:translation)
}

// Replaces the text, which has to be translated and reviewed afresh.
pub fn Passage.revise(edit self, source: Source) {
  claim @source == source and @translated == 0 and @reviewed == 0 and @revision > old @revision

  @source = source
  @revision += 1
  @translated = 0
  @reviewed = 0
}

// A passage as it stands in its job. It's held while any question about it is unanswered.
pub data Work { id: Text, passage: Passage, is_held: Bool }

pub type Refusal = held | old_revision | beyond_passage | ahead_of_translation

// Sets a stage's running total. It may go down, to correct a mistake.
pub fn Work.record(edit self, stage: Stage, revision: Int, words: Words) {
  claim if @is_held or revision != @passage.revision { fails }
  claim if fails { identical(self, old self) } else { @passage.words_done(stage) == words }
  claim @id == old @id
    and @passage.source == old @passage.source
    and @passage.revision == old @passage.revision

  if revision != @passage.revision { fail Refusal.old_revision }
  if @is_held { fail Refusal.held }
  if words > @passage.source.words { fail Refusal.beyond_passage }
  (translated, reviewed) = match stage {
    :translation => (words, @passage.reviewed)
    :review => (@passage.translated, words)
  }

  if reviewed > translated { fail Refusal.ahead_of_translation }
  @passage = Passage { ..@passage, translated, reviewed }
}

// Plain words, by where they stand. `translated` is those that are ready for review.
pub data Tally { waiting: Int = 0, blocked: Int = 0, translated: Int = 0, reviewed: Int = 0 }
pub Tally is Json

pub spec fn Tally.counts_once(self, words: Int) -> Bool {
  @waiting + @blocked + @translated + @reviewed == words
    and @waiting >= 0
    and @blocked >= 0
    and @translated >= 0
    and @reviewed >= 0
}

pub fn Work.tally(self) -> Tally {
  claim result.counts_once(@passage.source.words)
  claim result.reviewed == @passage.reviewed
  claim if @is_held {
    result.waiting == 0 and result.translated == 0
  } else {
    result.blocked == 0 and result.translated + result.reviewed == @passage.translated
  }

  Passage { source, translated, reviewed, .. } = @passage
  if @is_held { return Tally { blocked: source.words - reviewed, reviewed } }
  Tally { waiting: source.words - translated, translated: translated - reviewed, reviewed }
}

pub fn tally(works: [Work]) -> Tally {
  claim result.counts_once(works.sum(work => work.passage.source.words))

  var total = Tally {}
  for work in works {
    part = work.tally()
    total.waiting += part.waiting
    total.blocked += part.blocked
    total.translated += part.translated
    total.reviewed += part.reviewed
  }

  total
}

pub fn weighted_words(works: [Work]) -> Int {
  works.sum(work => work.passage.source.weighted_words())
}

// The weighted words of this passage that a person could work on right now.
pub fn Work.ready_for(self, member: Str, stage: Stage) -> Int {
  if @is_held or @passage.person(stage) != member { return 0 }
  match stage {
    :translation => @passage.work_left(:translation)
    :review => @passage.work_left(:review) - @passage.work_left(:translation)
  }
}

pub fn ready_words(works: [Work], member: Str, stage: Stage) -> Int {
  var ready = 0
  for work in works { ready += work.ready_for(member, stage) }
  ready
}
