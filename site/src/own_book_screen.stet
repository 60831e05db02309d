// The storyteller's own book, which has every memory and says who can read it.
import icons { Icon }
import ../../src/books { OwnPage }
import ./book_pages { BookPages, PrintButton }
import ./layout { Shell }
import ./reader_names { ReaderNames }

view OwnBookScreen() at "/book" in Shell {
  live book = await Server.books.mine()

  <title>"Your book"</title>
  <div class="row screen-only">
    <a class="button primary" href="/write"><Icon name={icons.pen_line}/>"Write a memory"</a>
    <span class="end"><PrintButton/></span>
  </div>
  <BookPages
    storyteller={@book.storyteller}
    dedication="Your own copy, with {@book.pages.size.with_noun("memory", "memories")}"
    birth_year={@book.birth_year}
    pages={@book.pages.map(own => own.page)}
  >
    view under(position) {
      if @book.pages.get(position) is some(own) { <Margin own={own} relatives={@book.relatives}/> }
    }
    <p class="empty">
      "Each memory that you write will find its place here, in the order you lived it."
    </p>
  </BookPages>
}

view Margin(own: OwnPage, relatives: [Text]) {
  <footer class="row screen-only">
    <span class="readers">
      if own.readers.is_empty() {
        <Icon name={icons.lock}/>
        "Only you"
      } else {
        <Icon name={icons.users}/>
        <span>"For " <ReaderNames relatives={relatives} positions={own.readers}/></span>
      }
    </span>
    <a class="button ghost small end" href="/book/{own.id}" aria-label="Change {own.page.title}">
      <Icon name={icons.pencil}/>
      "Change"
    </a>
  </footer>
}
