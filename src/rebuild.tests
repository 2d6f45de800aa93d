import ./policy { default_policy }
import ./samples { extent }
import ./survey { Tail }

// A file whose frames take 10 bytes each, and keep their lengths where they're damaged.
fn file(first: Size, end: Size, damaged: [Size] = []) -> Survey {
  numbers =
    List.filled_by(end - first, at => Size(first + at)).filter(each => not damaged.has(each))
  intact = copy Selection.of(numbers.map(each => Range { first: each, end: each + 1 })).ranges
  span_end = intact.last()?.end else first
  Survey {
    span: extent(first, span_end),
    intact,
    size: 10 * (end - first),
    tail: :whole(end - span_end),
  }
}

fn found(files: [Survey]) -> List<FoundBundle> {
  sorted = files.sorted_by(each => each.span.first)
  List.filled_by(sorted.size, at => FoundBundle {
    fingerprint: u64(at),
    survey: sorted[at],
    basis: :fetched,
  })
}

fn from_nothing(remains: Remains) -> Catalog { rebuild(Catalog("bucket", default_policy), remains) }

test "a whole store gets its catalog back" {
  catalog = from_nothing(Remains {
    segments: [file(2, 4), file(4, 6), file(6, 7)],
    bundles: found([file(0, 4)]),
  })

  expect catalog.bundles.map(bundle => bundle.records) == [extent(0, 4)]
  expect catalog.sealed == [extent(2, 4), extent(4, 6)] and catalog.open == extent(6, 7)
  expect catalog.spares.is_empty() and catalog.lost.is_empty()
}

test "a bundle verifies a segment only if it has all of its intact records" {
  (local, verified_end) = each((file(2, 4), 0), (file(2, 4, [3]), 4))
  catalog = from_nothing(Remains { segments: [local], bundles: found([file(0, 4, [3])]) })
  expect catalog.verified_end() == verified_end and catalog.cold_copy(0) is not none
}

test "two bundles that share a segment between them don't verify it" {
  catalog =
    from_nothing(Remains { segments: [file(0, 4)], bundles: found([file(0, 2), file(2, 4)]) })
  expect catalog.verified_end() == 0 and catalog.sealed == [extent(0, 4)]
}

// Records 0-2, and 20 bytes after them.
fn with_tail(tail: Tail) -> Survey { Survey { ..file(0, 3), size: 50, tail } }

test "a bundle's damaged end keeps its numbers, and is only guessed at if nothing follows" {
  (tail, alone, followed) = each((Tail.whole(2), 5, 5), (Tail.cut_off, 4, 4), (Tail.blank, 7, 4))
  bundles = found([with_tail(tail)])
  expect from_nothing(Remains { bundles }).record_count() == alone
  expect from_nothing(Remains { bundles, count: 4 }).record_count() == followed
  expect from_nothing(Remains { bundles: found([file(6, 6)]) }).record_count() == 7
}

test "a segment's damaged end is a crash's leftovers if it's torn, or beyond the count" {
  (tail, next) = each((Tail.whole(2), 5), (Tail.cut_off, 3), (Tail.blank, 3), (Tail.garbled, 7))
  segments: List<Survey> = [with_tail(tail)]
  expect from_nothing(Remains { segments }).record_count() == next
  expect from_nothing(Remains { segments, count: each(0, 3) }).open == extent(0, 3)
  expect from_nothing(Remains { segments, count: 4 }).lost == [Range { first: 3, end: 4 }]
}

type Small = Size where it < 12
data Drawn { first: Small, count: Small, damaged: List<Small> }

fn Drawn.at(self, first: Size) -> Survey {
  file(first, first + @count % 6 + 1, @damaged.first_items(3).map(at => Size(first + at)))
}

fn Survey.has(self, number: Size) -> Bool { @intact.any(run => run.first <= number < run.end) }

test "each intact record has a place that stays, however the files overlap" (
  local: List<Drawn>,
  remote: List<Drawn>,
  count: Small?,
) {
  var segments = List<Survey>(), end = 0
  for drawn in local.first_items(5) {
    segments.push(drawn.at(end + drawn.first / 5))
    end += drawn.first / 5 + drawn.count % 6 + 1
  }

  bundles = found(remote.first_items(8).map(drawn => drawn.at(drawn.first)))
  remains = Remains { segments, bundles, count: count.map(known => Size(known)) }
  catalog = from_nothing(remains)
  expect keeps_every_record(catalog, remains)
  for number in 0..catalog.record_count() {
    is_local = segments.any(segment => segment.has(number))
    is_cold = bundles.any(bundle => bundle.survey.has(number))
    expect catalog.is_lost(number) == not (is_local or is_cold)
    if is_local { expect catalog.segment_with(number) is not none }
    if is_cold or (is_local and number < catalog.verified_end()) {
      expect catalog.cold_copy(number) is some(source)
        and bundles[Int(source.bundle.fingerprint)].survey.has(number)
    }
  }

  expect rebuild(catalog, remains) == catalog
}

test "the check refuses a catalog that would drop or overlook a record" {
  remains = Remains { segments: [file(2, 4)], bundles: found([file(0, 4, [3])]) }
  bundle = Bundle { records: extent(0, 4), fingerprint: 0 }
  bundles: List<Bundle> = if each(true, false) { [bundle] } else { [] }
  catalog = Catalog("bucket", default_policy).rebuilt(Layout {
    bundles,
    spares: [],
    sealed: [extent(2, 4)],
    open: extent(4, 4),
    lost: [],
    damaged: [],
    unchecked_end: 0,
  })

  expect not keeps_every_record(catalog, remains)
}
