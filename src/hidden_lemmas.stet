// Each of these shows that the claims on a reply leave only one possible answer, which is the same
// on two servers that look alike.
part of hidden

spec fn editions_agree(one: State, other: State, edition: Edition) -> Bool {
  every id: Text {
    edition.has(one, id) == edition.has(other, id)
      and if edition.has(one, id) {
        edition.page(one, id) == edition.page(other, id) and every next: Text {
          if edition.has(one, next) {
            (edition.place(one, id) < edition.place(one, next))
              == (edition.place(other, id) < edition.place(other, next))
          }
        }
      }
  }
}

proof fn alike_editions(one: State, other: State, memoir_id: Text, person_id: Text) {
  require look_alike(one, other, person_id)
  claim editions_agree(one, other, Edition { memoir_id, reader_id: person_id })
}

// There's only one way to put the same memories in life order.
proof fn one_order(one: State, other: State, edition: Edition, a: [Text], b: [Text]) {
  require editions_agree(one, other, edition)
  claim if edition.is_listed_by(one, a) and edition.is_listed_by(other, b) { identical(a, b) }

  if edition.is_listed_by(one, a) and edition.is_listed_by(other, b) {
    same_members_sorted(a, b, (x, y) => edition.place(one, x) < edition.place(one, y))
  }
}

proof fn one_written_order(one: State, other: State, edition: Edition, a: [Text], b: [Text]) {
  require editions_agree(one, other, edition)
  claim if edition.was_written_as(one, a) and edition.was_written_as(other, b) { identical(a, b) }

  if edition.was_written_as(one, a) and edition.was_written_as(other, b) {
    same_members_sorted(a, b, (x, y) => x < y)
  }
}

proof fn one_latest(db: State, edition: Edition, ids: [Text], a: Int?, b: Int?) {
  claim if edition.is_listed_by(db, ids)
      and plain_book.is_latest(a, ids)
      and plain_book.is_latest(b, ids) {
    a == b
  }
}

proof fn one_book(one: State, other: State, memoir_id: Text, person_id: Text, a: Book, b: Book) {
  spec edition = Edition { memoir_id, reader_id: person_id }

  require edition.is_printed_as(one, a) and edition.is_printed_as(other, b)

  claim if look_alike(one, other, person_id) { identical(a, b) }

  if not look_alike(one, other, person_id) { return }
  alike_editions(one, other, memoir_id, person_id)
  prove every x: List<Text> {
    every y: List<Text> {
      if edition.is_listed_by(one, x) and edition.is_listed_by(other, y) { identical(x, y) }
    }
  } by {
    one_order(one, other, edition, x, y)
  }

  prove every ids: List<Text> {
    if edition.is_listed_by(one, ids)
        and plain_book.is_latest(a.latest, ids)
        and plain_book.is_latest(b.latest, ids) {
      a.latest == b.latest
    }
  } by {
    one_latest(one, edition, ids, a.latest, b.latest)
  }
}

proof fn one_cover(one: State, other: State, person_id: Text, a: Cover, b: Cover) {
  claim if look_alike(one, other, person_id)
      and a.memoir_id == b.memoir_id
      and books.is_cover_for(a, one, person_id)
      and books.is_cover_for(b, other, person_id) {
    identical(a, b)
  }

  if not look_alike(one, other, person_id) { return }
  edition = Edition { memoir_id: a.memoir_id, reader_id: person_id }
  prove every x: List<Text> {
    every y: List<Text> {
      if edition.was_written_as(one, x) and edition.was_written_as(other, y) { identical(x, y) }
    }
  } by {
    one_written_order(one, other, edition, x, y)
  }
}

proof fn one_set_of_answers(
  one: State,
  other: State,
  memoir_id: Text,
  person_id: Text,
  a: [Text?],
  b: [Text?],
) {
  spec edition = Edition { memoir_id, reader_id: person_id }

  require look_alike(one, other, person_id)
  require any ids: List<Text> {
    edition.is_listed_by(one, ids) and edition.answers(one, ids, a)
  }

  require any ids: List<Text> {
    edition.is_listed_by(other, ids) and edition.answers(other, ids, b)
  }

  claim identical(a, b)

  prove every x: List<Text> {
    every y: List<Text> {
      if edition.is_listed_by(one, x) and edition.is_listed_by(other, y) { identical(x, y) }
    }
  } by {
    one_order(one, other, edition, x, y)
  }
}

proof fn one_list_of_years(
  one: State,
  other: State,
  memoir_id: Text,
  person_id: Text,
  a: [Year],
  b: [Year],
) {
  spec edition = Edition { memoir_id, reader_id: person_id }

  require look_alike(one, other, person_id)
  require edition.has_years(one, a) and edition.has_years(other, b)

  claim identical(a, b)

  prove every x: List<Text> {
    every y: List<Text> {
      if edition.was_written_as(one, x) and edition.was_written_as(other, y) { identical(x, y) }
    }
  } by {
    one_written_order(one, other, edition, x, y)
  }
}
