// A relative's personal book.
import icons { Icon }
import ../../src/account
import ../../src/books
import ./book_pages { BookPages, Leaf, PrintButton }
import ./layout { Shell }

view BookScreen(memoir_id: Text) at "/books/{memoir_id}" in Shell {
  live book = await Server.books.read(memoir_id)
  live reader = await Server.account.my_name()

  <title>"The memories of {@book.storyteller}"</title>
  <div class="row screen-only">
    <a class="button primary" href="/books/{memoir_id}/ask">
      <Icon name={icons.message_circle}/>"Ask a question"
    </a>
    if @book.latest is some(position) and @book.pages.size > 1 {
      <a class="newest" href="#memory-{position + 1}">"Newest: {@book.pages[position].title}"</a>
    }
    <span class="end"><PrintButton/></span>
  </div>
  <BookPages
    storyteller={@book.storyteller}
    dedication="For {@reader}"
    birth_year={@book.birth_year}
    leaves={List.filled_by(@book.pages.size, position => Leaf {
      position,
      page: @book.pages[position],
      margin: (),
    })}
  >
    <p class="empty">"The memories that {@book.storyteller} chooses for you will appear here."</p>
  </BookPages>
}
