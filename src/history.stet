// Undo and redo, which ask before they take anything back from a published book.
part of app

pub type HistoryStep = undo | redo

// What a step would take back. `unlocked` has just the places that a published book names.
pub data Loss { book: BookNumber, is_unpublished: Bool, unlocked: List<PlaceId> }

spec fn loses_nothing(before: County, after: County) -> Bool {
  keeps_books_published(before, after) and keeps_fixed_places(before, after)
}

// One step only ever concerns one book.
fn loss_between(before: County, after: County) -> Loss? {
  claim (result is none) == loses_nothing(before, after)
  claim if result is some(loss) {
    every id: PlaceId {
      loss.unlocked.has(id) == (is_fixed(before, id) and not is_locked(after.places, id))
    }
  }

  var unlocked = List<PlaceId>()
  for id, was in before.places {
    invariant every other: PlaceId {
      unlocked.has(other)
        == (not _rest.has(other) and is_fixed(before, other) and not is_locked(after.places, other))
    }

    is_freed = was.is_locked and after.places.get(id)?.is_locked != true
    if is_freed and before.fixed_by(id) is not none { unlocked.push(id) }
  }

  for at, book in before.books {
    if book.is_published and after.books.get(at)?.is_published != true {
      return Loss { book: at + 1, is_unpublished: true, unlocked }
    }
  }

  Loss { book: try before.fixed_by(try unlocked.first()), is_unpublished: false, unlocked }
}

fn App.county_after(self, step: HistoryStep) -> Frozen<County>? {
  match step {
    :undo => @past.last()
    :redo => @undone.last()
  }
}

pub fn App.request(edit self, step: HistoryStep) {
  claim keeps_books_published(old @county, @county)

  // It happens at once if nothing would be lost. Otherwise it only asks.
  claim if (old self).county_after(step) is some(next) {
    if loses_nothing(old @county, next) {
      identical(@county, next) and identical(@mode, old @mode)
    } else {
      @mode is :asking(asked, _)
        and asked == step
        and identical(self, App { ..old self, mode: @mode })
    }
  }

  next = @county_after(step) else return @notice.add("There's nothing to {step.name}.")
  if loss_between(@county, next) is some(loss) {
    @mode = :asking(step, loss)
  } else {
    @take_step(step)
  }
}

// She has answered yes.
pub fn App.confirm(edit self) {
  claim if old @mode is :asking(step, _) {
    (old self).county_after(step) is some(next) and identical(@county, next)
  } else {
    identical(self, old self)
  }

  :asking(step, _) = @mode else return
  @mode = :browsing
  @take_step(step)
}

fn App.take_step(edit self, step: HistoryStep) {
  match step {
    :undo => {
      earlier = @past.pop() else panic("there's a step to undo")
      @undone.push(Frozen.of(replace(edit @county, earlier.into_owned())))
      @book = min(@book, @county.books.size)
      @notice = "Undone. Press U to redo it."
    }
    :redo => {
      later = @undone.pop() else panic("there's a step to redo")
      @past.push(Frozen.of(replace(edit @county, later.into_owned())))
      @notice = "Redone."
    }
  }
}
