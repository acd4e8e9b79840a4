// Compares the rules on saves that are cut short with a plain model of them.
import server/scenarios { remove_file }
import ./helpers/games { Letter, Letters, capture_quest, save_letters, with_habit, write_letters }
import ./helpers/running { output_of }
import ./helpers/vaults { Age, capture_at, saved_history }

type Event =
  | save(Letters)
  | rewrite(Letters)  // with the same bytes
  | remove(Letter)
  | restore(Age, after: Letters?)  // the restore is the first to find that save
  | restore_only(Age, Letter, after: Letters?)
  | trust(Age)

type Events = List<Event> where it.size <= 16

// Each file that's left behind, with the files of the save that left it.
type Behind = List<(Letter, Letters)>

data ModelCapture {
  levels: [Int?; 3],
  behind: Behind,
  written: Letters?,
  is_cut_short: Bool,
  is_settled: Bool = true,
}

// The rules on saves that are cut short, as plainly as they can be put. A test makes under twenty.
data Model {
  levels: [Int?; 3] = [none, none, none],
  saves: List<(Letters, Bool)> = [],
  whole: List<Letters> = [],
  behind: Behind = [],
  captures: List<ModelCapture> = [],
  must_stay: List<Int> = [],
}

fn has_file(behind: Behind, file: Letter) -> Bool { behind.any(((left, _)) => left == file) }

fn Model.capture(edit self, written: Letters? = none, is_cut_short: Bool = false) {
  @captures.push(ModelCapture { levels: @levels, behind: @behind, written, is_cut_short })
}

fn Model.save(edit self, written: Letters, level: Int) {
  taken = @saves.filter(((files, was_cut_short)) => {
    files.covers(written)
      and (not was_cut_short or @whole.has(files) or @saves.count(save => save.0 == files) >= 3)
  })

  is_let_off = @whole.has(written) or written.list().all(file => has_file(@behind, file))
  left = Letter.all.filter(file => {
    taken.size >= 3
      and not is_let_off
      and not written.list().has(file)
      and @levels[Int(file)] is not none
      and taken.all(save => save.0.list().has(file))
  })

  is_cut_short = not left.is_empty()
  if is_cut_short
      and @captures.find_last_where(made => made.is_settled and made.behind.is_empty())
        is some(at) {
    @must_stay.push(at + 1)
  }

  @behind.retain(((file, cut)) => {
    not written.list().has(file) and (is_cut_short or not written.covers(cut))
  })

  for file in left { @behind.push((file, written)) }
  for file in written.list() { @levels[Int(file)] = level }
  @saves.push((written, is_cut_short))
  @capture(written, is_cut_short)
}

// The game may save just before a restore.
fn Model.preserve(edit self, after: Letters?, level: Int) {
  files = after else return @capture()
  write_letters(files.name, level)
  @save(files, level)
}

// Does the same to the model and to /quest.
fn Model.play(edit self, event: Event, level: Int) {
  match event {
    :save(files) => {
      _ = save_letters(files.name, level)
      @save(files, level)
    }
    :rewrite(files) => {
      for file in files.list() {
        if @levels[Int(file)] is some(same) { write_letters(file.name, same) }
      }

      _ = capture_quest()
      if not files.list().any(file => has_file(@behind, file)) { return }
      @behind.retain(((file, _)) => not files.list().has(file))
      @capture()
    }
    :remove(file) => {
      if @levels[Int(file)].take() is none { return }
      remove_file("/quest/{file.name}.sav")
      _ = capture_quest()
      @behind.retain(((left, _)) => left != file)
      @capture()
    }
    :restore(age, after) => {
      number = capture_at(saved_history("quest"), age).number
      @preserve(after, level)
      _ = output_of("restore /quest {number}")
      (@levels, @behind) = (@captures[number - 1].levels, @captures[number - 1].behind)
      @capture()
    }
    :restore_only(age, file, after) => {
      number = capture_at(saved_history("quest"), age).number
      source = copy @captures[number - 1]
      if source.levels[Int(file)] is none { return }
      @preserve(after, level)
      _ = output_of("restore /quest {number} --only {file.name}.sav")
      @levels[Int(file)] = source.levels[Int(file)]
      @behind = @behind.filter(((left, _)) => left != file)
        + source.behind.filter(((left, _)) => left == file)
      @capture()
    }
    :trust(age) => {
      number = capture_at(saved_history("quest"), age).number
      _ = output_of("trust /quest {number}")
      if number == @captures.size { @behind.clear() }
      edit made = @captures[number - 1]
      made.behind.clear()
      if made.is_cut_short and made.written is some(files) { @whole.push(files) }
    }
  }
}

test "saves, restores and trust leave behind just what a plain model does" (events: Events)
    with scenarios {
  set_time_limit(120s)
  with_habit(() => {
    var model = Model {}
    for level in 1..=3 { model.save(:abc, level) }
    for at, event in events {
      model.play(event, at + 4)
      past = saved_history("quest")
      expect past.next_number == model.captures.size + 1
      expect model.must_stay.all(
        number => past.pinned.has(number) and past.find(number) is not none
      )
      for made in past.captures {
        // Which captures are mixes is tested elsewhere. None of those is a whole save.
        model.captures[made.number - 1].is_settled = made.rest is :settled
        expected = model.captures[made.number - 1]
        expect made.save.written.map(name => copy name[..1]).join("")
          == (expected.written?.name else "")
        expect made.warnings
            .filter(warning => warning.reason is :left_behind)
            .map(warning => copy warning.file)
          == Letter.all
            .filter(file => has_file(expected.behind, file))
            .map(file => "{file.name}.sav")
      }
    }
  })
}
