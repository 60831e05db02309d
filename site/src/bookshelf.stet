// The books that a relative has, one from each family that they're in.
import icons { Icon }
import ../../src/books { Cover, Shelf }

pub view Bookshelf(shelf: Shelf) {
  <h1>"Your bookshelf"</h1>
  for i, name in shelf.asked key i {
    <p class="alert">"You've asked to join {name}'s family."</p>
  }
  if not shelf.books.is_empty() {
    <ul class="shelf">
      for cover in shelf.books { <Volume cover={cover}/> }
    </ul>
  } else if shelf.asked.is_empty() {
    <p class="empty">"When someone lets you into their family, your book will be here."</p>
  }
}

view Volume(cover: Cover) {
  <li>
    <a class="volume" href="/books/{cover.memoir_id}">
      <Icon name={icons.feather}/>
      <span>"The memories of"</span>
      <strong>{cover.storyteller}</strong>
      <small>"{cover.memory_count.with_noun("memory", "memories")} for you"</small>
    </a>
    <div class="stack">
      if cover.latest_title is some(title) {
        <hgroup><p>"The newest memory"</p><h2>{title}</h2></hgroup>
      } else {
        <hgroup>
          <h2>"Your book is still empty"</h2><p>"A question is a good way to begin it."</p>
        </hgroup>
      }
      <div class="row">
        <a
          class="button primary"
          href="/books/{cover.memoir_id}/ask"
          aria-label="Ask {cover.storyteller} a question"
        >
          <Icon name={icons.message_circle}/>"Ask a question"
        </a>
        <a class="button" href="/books/{cover.memoir_id}">
          <Icon name={icons.book_open}/>"Read your book"
        </a>
      </div>
    </div>
  </li>
}
