// The bookshelf by itself, for a storyteller, whose first screen is her prompt.
import ../../src/books
import ./bookshelf { Bookshelf }
import ./layout { Shell }

view ShelfScreen() at "/books" in Shell {
  live shelf = await Server.books.shelf()

  <title>"Your bookshelf"</title>
  <Bookshelf shelf={@shelf}/>
}
