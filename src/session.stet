// One sitting: the poet writes, and Charon answers, until the poem is done.
import io
import random { Rng }
import unicode
import ./command { Command }
import ./duet
import ./history { History, Step }
import ./layout
import ./lesson
import ./lexicon { Lexicon }
import ./line { Line }
import ./manuscript
import ./memo
import ./poem { Poem }
import ./poem_file { PoemFile }
import ./reopening
import ./report
import ./talk { Listener }

type Session {
  poet: Listener,
  rng: Rng,
  known: Lexicon,
  draft: Poem,
  past: History,
  file: PoemFile? = none,
}

pub type Ending = complete | unsaved

pub fn run(take input: io.Reader, seed: u64, path: Path?) -> Ending {
  claim Session.finish.calls.size == 1 or Session.open failed

  var session = Session {
    poet: Listener.new(input),
    rng: random.new(seed),
    known: Lexicon.new(),
    draft: Poem.new(),
    past: History.new(),
  }

  if path is some(named) { session.open(named) } else { talk.say(report.welcome) }
  session.converse()

  // A save that failed gets one more try. It has to come first, since the closing row isn't saved.
  is_saved = session.save() is none
  session.finish()
  if session.poet.failure is some(failure) { fail failure }
  if is_saved { :complete } else { :unsaved }
}

fn Session.open(edit self, path: Path) {
  var file = poem_file.open(path)
  reopened = reopening.reopen(file.contents(), edit @rng)
  @draft = reopened.draft
  @known = reopened.known
  if not reopened.is_changed { file.mark_saved(file_text(@draft, @known)) }
  @file = file
  @announce(report.welcome + reopened.shown)
}

fn file_text(draft: Poem, known: Lexicon) -> Text {
  manuscript.render(draft, memo.write(draft, known))
}

// Returns why the poem isn't saved, if it has a file and isn't.
fn Session.save(edit self) -> io.Error? {
  claim @draft == old @draft and identical(@known, old @known)
  claim if result is none and @file is some(file) { file.saved == file_text(@draft, @known) }

  edit file = @file else return none
  file.save(file_text(@draft, @known)) catch failure { return failure }
  none
}

// Saves a change, and only then shows it.
fn Session.announce(edit self, shown: [Text]) {
  claim before talk.say(said) {
    last Session.save returned outcome
      and said == if outcome is some(failure) { shown + [report.unsaved(failure)] } else { shown }
  }

  failure = @save() else return talk.say(shown)
  talk.say(shown + [report.unsaved(failure)])
}

fn Session.converse(edit self) {
  proved require @past.earlier.is_empty()

  // What's obeyed is what the poet has just typed.
  claim before Session.obey(session, asked) {
    last Listener.listen returned :line(typed)
      and last command.parse(text, row_count) returned parsed
      and text == typed
      and row_count == session.draft.row_count()
      and parsed == asked
  }

  loop {
    // Whatever has been typed so far, every step's earlier poem can still be worked out.
    invariant @past.leads_back_from(@draft)

    heard = @poet.listen()
    if heard is :end { return }
    :line(text) = heard else {
      Console.print(report.unprintable)
      continue
    }

    if text.is_empty() { continue }
    asked = command.parse(text, @draft.row_count()) catch mistake {
      Console.print(report.of_mistake(mistake))
      continue
    }

    if asked is :done { return }
    @obey(asked)
  }
}

fn Session.obey(edit self, asked: Command) {
  proved require @past.leads_back_from(@draft)

  claim @past.leads_back_from(@draft)

  // A line of the poet's changes only when they take back a step, or write that row, and then to
  // just what they typed.
  claim every at, was in old @draft.pluto {
    @draft.pluto.get(at) == was or asked is :undo or (asked is :write(row, _) and row == at)
  }

  claim if asked is :write(row, verse) {
    @draft == old @draft or @draft.pluto[row].words == unicode.words(verse)
  }

  claim @draft.row_count() == (old @draft).row_count()
    or asked is :undo
    or (asked is :write(row, _) and row + 1 == @draft.row_count())

  // Only the poet locks or unlocks a row, and a locked line stays as it is.
  claim every at, is_locked in @draft.locks {
    is_locked == match asked {
      :set_lock(row, wanted) if row == at => wanted
      else => (old @draft.locks).get(at) == true
    }
  }

  claim poem.keeps_locked_lines(old @draft, @draft)

  // Charon's column changes only for a new line, to take back a step, or to give another answer
  // where it's asked for.
  claim @draft.charon == old @draft.charon or match asked {
    :write(_, _) | :undo => true
    :again(row) => @draft.charon[row].words != (old @draft.charon)[row].words
    else => false
  }

  // No line changes without the poet seeing it.
  claim if asked is :write(row, _) | :again(row) and @draft != old @draft {
    last talk.say(said) returned _ and report.hides_nothing(said, @draft, row, old @draft.charon)
  }

  claim if asked is :undo and @draft != old @draft {
    last talk.say(said) returned _ and report.shows_changed_rows(said, @draft, old @draft)
  }

  // A row or an answer that Charon accepts is a step, and nothing else is.
  claim if asked is not :undo {
    if (asked is :write(_, _) and duet.write returned _) or duet.answer_again returned _ {
      @past.earlier == old @past.earlier + [old @draft]
    } else {
      @past.earlier == old @past.earlier
    }
  }

  // /undo gives back both columns as they were before the latest step, unless there's none or that
  // would alter a locked line.
  claim if asked is :undo {
    if (old @past.earlier).last() is some(wanted) and poem.keeps_locked_lines(old @draft, wanted) {
      @draft.pluto == wanted.pluto
        and @draft.charon == wanted.charon
        and @past.earlier + [wanted] == old @past.earlier
    } else {
      @draft == old @draft and @past.earlier == old @past.earlier
    }
  }

  // It never makes him forget a word.
  claim if asked is :undo { identical(@known, old @known) }

  // Any change to a row or a lock goes to be saved.
  claim if @draft != old @draft {
    last Session.announce(session, _) returned _ and session.draft == @draft
  }

  match asked {
    :write(row, verse) => @write(row, verse)
    :again(row) => @answer_again(row)
    :undo => @undo()
    :set_lock(row, is_locked) => {
      @draft.set_lock(row, is_locked)
      @announce(layout.numbered(@draft, [row]))
    }
    :teach(word) => @teach(word)
    :save(name) => @save_as(name)
    :show => talk.say(report.of_poem(@draft))
    :help => talk.say(command.help)
    :done => {}
  }
}

fn Session.write(edit self, row: Size, text: Str) {
  require row <= @draft.row_count()
  proved require @past.leads_back_from(@draft)

  left = @understand(text) else return Console.print(report.left_out)
  was = copy @draft
  duet.write(edit @draft, row, left, edit @rng) catch e {
    return Console.print(report.of_refusal(e))
  }

  @past.record(
    Step { kind: if row < was.row_count() { :revision } else { :new_row }, row },
    was,
    @draft,
  )
  @announce(report.of_change(@draft, row, was))
}

fn Session.answer_again(edit self, row: Size) {
  proved require @past.leads_back_from(@draft)

  was = copy @draft
  duet.answer_again(edit @draft, row, edit @rng) catch e {
    return Console.print(report.of_refusal(e))
  }

  @past.record(Step { kind: :again, row }, was, @draft)
  @announce(report.of_change(@draft, row, was))
}

fn Session.undo(edit self) {
  proved require @past.leads_back_from(@draft)

  was = copy @draft
  taken = @past.take_back(edit @draft) catch locked {
    return Console.print(report.undo_refused(locked))
  }

  step = taken else return Console.print(report.nothing_to_undo)
  @announce(report.of_undo(@draft, step, was))
}

fn Session.teach(edit self, text: Str) {
  [word] = Line.parse(text, @known).spellings() else return Console.print(report.not_one_word)
  if @ask_about(word) is :answered { @announce([report.noted]) }
}

fn Session.save_as(edit self, name: Str) {
  @file = poem_file.create(name, file_text(@draft, @known)) catch failure {
    return Console.print(report.not_saved_there(failure))
  }

  Console.print(report.saved_as(name))
}

// Asks about each unknown word, until a question gives way, and then guesses at the rest. Returns
// none if the poet cancels.
fn Session.understand(edit self, text: Str) -> Line? {
  claim @draft == old @draft
  claim if result is some(left) { left.words == unicode.words(text) }

  // A line is left out only if the poet says so.
  claim if result is none { last Listener.listen returned :line("/cancel") }

  var is_guessing = false
  for spelling in Line.parse(text, @known).spellings() {
    word = @known.stranger_in(spelling) else continue
    if not is_guessing {
      match @ask_about(word) {
        :answered => {
          @announce([])
          continue
        }
        :canceled => return none
        :gave_way => is_guessing = true
      }
    }

    @known.teach(word, lesson.guessed_senses(word))
    @announce([report.guessed(word)])
  }

  Line.parse(text, @known)
}

type Reply = answered | canceled | gave_way

fn Session.ask_about(edit self, word: Str) -> Reply {
  // A question swallows nothing but its answer or "/cancel".
  claim Listener.listen.calls.size == 1
  claim last Listener.listen returned heard and match result {
    :answered => heard is :line(answer) and lesson.learn(word, answer) is not none
    :canceled => heard == :line("/cancel")
    :gave_way => @poet.held == heard
  }

  talk.say(lesson.question(word))
  heard = @poet.listen()
  if heard is :line("/cancel") { return :canceled }
  if heard is :line(answer) and lesson.learn(word, answer) is some(senses) {
    @known.teach(word, senses)
    return :answered
  }

  @poet.put_back(heard)
  :gave_way
}

fn Session.finish(edit self) {
  // The poem is printed with every line as the poet last saw it.
  claim every at, was in old @draft.pluto { @draft.pluto[at] == was }
  claim every at, was in old @draft.charon { @draft.charon[at] == was }
  claim @draft.pluto == old @draft.pluto or @draft.pluto == old @draft.pluto + [line.silence]
  claim if @draft.row_count() > 0 {
    last talk.say(said) returned _ and said == layout.finished(@draft)
  }

  if @draft.row_count() == 0 { return Console.print(report.no_poem) }
  rows = @draft.row_count()
  duet.conclude(edit @draft, edit @rng)
  if @draft.row_count() > rows { Console.print(report.closing_row) }

  talk.say(layout.finished(@draft))
}
