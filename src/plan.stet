// A padded layout, and the moves that led to it. A Plan can only be changed here, so its rules hold
// however the moves are chosen.
import ./filling { is_filled }
import ./image { Image, Length }
import ./isa { memory_words }
import ./paths { misses_during_runs }
import ./relocation { gaps_grow_by_less, is_same_program }
import ./replay { Replay }
import ./survey { Question, Survey }

// The net change to the gap before a routine, and the weighted count of possible misses after it.
pub data Move { routine: Size, words: Int, misses: Int }

// The size of a flash page.
pub type PageWords = Length where it.is_power_of_two()

pub type Plan {
  pub readonly original: Image,
  pub readonly question: Question,
  pub readonly allowance: Size,   // In words.
  pub readonly page: PageWords?,  // This is none unless the code has to end up as whole pages.
  pub readonly image: Image,
  pub readonly survey: Survey,  // Of `image`.
  pub readonly moves: List<Move>,
  pub readonly fill: Size,  // The words that were added at the end.
}
  claim @image.padding() <= @allowance
  claim @image.code.size - @image.padding() == @original.code.size - @original.padding()
  claim is_same_program(@original, @image)
  claim gaps_grow_by_less(@original, @image, @question.shape.words())
  claim @survey.total() == weighted_misses(@image, @question)

  // Spending all of the allowance would make whole pages, so any moves leave room for the fill.
  claim if @page is some(page) {
    (@original.code.size - @original.padding() + @allowance) % page == 0
  }

  // The user never gets a layout that's changed, and no better than the one they had.
  claim if @moves.is_empty() {
    is_filled(@original, @image)
      and @image.code.size == @original.code.size + @fill
      and weighted_misses(@image, @question) == weighted_misses(@original, @question)
  } else {
    weighted_misses(@image, @question) < weighted_misses(@original, @question)
  }

pub fn weighted_misses(program: Image, question: Question) -> Int {
  // With traffic, it's just the misses that the replay of this image has during runs.
  claim if question.workload is some(workload) {
    replay = Replay.new(program, question.shape, question.critical, workload)
    result == misses_during_runs(
      program,
      question.shape,
      program.routines[question.critical],
      replay.path,
    )
  }

  Survey.new(program, question).total()
}

// What doesn't fit, with the least allowance that would do, in words.
pub type OverAllowance = own_gaps(Size) | with_fill(Size)

pub fn Plan.new(program: Image, question: Question, allowance: Size) -> Plan fails OverAllowance {
  claim fails == (program.padding() > allowance)
  claim if succeeds {
    result.original == program
      and result.question == question
      and result.allowance == allowance
      and result.page is none
      and result.fill == 0
  }

  if program.padding() > allowance { fail :own_gaps(program.padding()) }
  found = Survey.new(program, question)
  Plan {
    original: program,
    question,
    allowance,
    page: none,
    image: program,
    survey: found,
    moves: [],
    fill: 0,
  }
}

// Whether only the layout differs.
pub spec fn Plan.continues(self, earlier: Plan) -> Bool {
  @original == earlier.original
    and @question == earlier.question
    and @allowance == earlier.allowance
    and @page == earlier.page
    and @fill == earlier.fill
}

// How many more words of padding both the allowance and memory have room for.
pub fn Plan.room(self) -> Size {
  claim every words: Size {
    (words <= result)
      == (@image.padding() + words <= @allowance and @image.code.size + words <= memory_words)
  }

  min(@allowance - @image.padding(), @image.spare_words())
}

// What a move of `words` does to the gap before a routine. A whole cache of padding brings every
// line back to its slot, so that much comes off whenever this plan's moves there add up to it.
pub fn Plan.net_change(self, routine: Size, words: Size) -> Int {
  require routine < @image.routines.size
  claim (words - result) % @question.shape.words() == 0

  added = @image.gap_before(routine) - @original.gap_before(routine)
  (added + words) % @question.shape.words() - added
}

// Moves a routine by `words` if there's room for them, and if the net change lowers the count.
// Returns whether it did. The count is worked out afresh from the padded image, and not taken from
// whoever proposed it.
pub fn Plan.try_move(edit self, routine: Size, words: Size) -> Bool {
  require routine < @image.routines.size
  claim result
    == (words <= (old self).room()
      and weighted_misses((old self).image_after(routine, words), @question)
        < weighted_misses(old @image, @question))
  claim if result {
    @image == (old self).image_after(routine, words)
  } else {
    identical(self, old self)
  }

  claim @continues(old self)

  if words > @room() { return false }
  padded = @image_after(routine, words)
  found = Survey.new(padded, @question)
  if found.total() >= @survey.total() { return false }

  @moves.push(Move { routine, words: @net_change(routine, words), misses: found.total() })
  @image = padded
  @survey = found
  true
}

fn Plan.image_after(self, routine: Size, words: Size) -> Image {
  @image.with_gap(routine, @net_change(routine, words))
}

// Asks for whole pages, and lowers the allowance to the largest that makes them.
pub fn Plan.reserve_fill(edit self, page: PageWords) fails OverAllowance {
  claim fails == (@image.padding() + @image.fill_needed(page) > old @allowance)
  claim if succeeds {
    identical(self, Plan { ..old self, allowance: @allowance, page })
      and old @allowance - page < @allowance <= old @allowance
  } else {
    identical(self, old self)
  }

  least = @image.padding() + @image.fill_needed(page)
  if least > @allowance { fail :with_fill(least) }
  @allowance = least + (@allowance - least).round_down(page)
  @page = page
}

// Makes the code a whole number of pages, if they were asked for. A later move would undo that, so
// this comes last.
pub fn Plan.fill_last_page(edit self) {
  proved require if @page is some(page) { @image.fill_needed(page) <= @room() }
  claim if old @page is some(page) {
    is_filled(old @image, @image)
      and @image.code.size % page == 0
      and @image.code.size - (old @image).code.size == @fill - old @fill
      and @fill - old @fill < page
      and weighted_misses(@image, @question) == weighted_misses(old @image, @question)
  } else {
    identical(self, old self)
  }

  words = @image.fill_needed(@page else return)
  filled = @image.with_fill(words)

  // That an estimate ignores the fill isn't proved, so the count is worked out afresh here too.
  found = Survey.new(filled, @question)
  if found.total() != @survey.total() { panic("the fill changed the count of misses") }

  @fill += words
  @image = filled
  @survey = found
}
