// The storyteller's own book, which has every memory and says who can read it.
import icons { Icon }
import page
import widgets/toasts
import ../../src/books { OwnPage }
import ../../src/memories
import ./book_pages { BookPages, PrintButton }
import ./layout { Shell }
import ./reader_names { ReaderNames }

table Way | label: Str | step: Int {
  earlier | "Earlier"  | -1
  later   | "Later"    | 1
}

// The memory that the one at `position` would change places with. It has to have the same date.
fn neighbor(pages: [OwnPage], position: Int, way: Way) -> read OwnPage? {
  (own, other) = (try pages.get(position), try pages.get(position + way.step))
  if (other.page.year, other.page.part) == (own.page.year, own.page.part) {
    pages.get(position + way.step)
  } else {
    none
  }
}

fn buttons_top(position: Int) -> F64? { page.rect("#memory-{position + 1} .actions")?.y }

// Focuses the button that goes on the same way, or else the one that goes back.
fn focus_button(pages: [OwnPage], position: Int, pressed: Way) {
  ways: List<Way> = [pressed, :earlier, :later]
  way = ways.first_where(it => neighbor(pages, position, it) is not none) else return
  Window.focus("move-{position}-{way.name}")
}

fn scroll_buttons_to(position: Int, top: F64) {
  (some(now), some(html)) = (buttons_top(position), page.rect("html")) else return
  Window.scroll("html", 0, (now - html.y - top).round().to_int() else return)
}

view OwnBookScreen() at "/book" in Shell {
  live book = await Server.books.mine()

  // The memory's buttons stay under her finger, however long the one that it passes.
  fn move(own: OwnPage, position: Int, way: Way, other: OwnPage) {
    top = buttons_top(position)
    (first, second) = if way is :earlier { (other.id, own.id) } else { (own.id, other.id) }
    await Server.memories.swap(first, second)
    side = if way is :earlier { "before" } else { "after" }
    toasts.show("“{own.page.title}” now comes {side} “{other.page.title}”.", duration: 3s)

    await next_draw()
    now_at = @book.pages.find_where(it => it.id == own.id) else return
    focus_button(@book.pages, now_at, way)
    scroll_buttons_to(now_at, top else return)
  }

  <title>"Your book"</title>
  <div class="row screen-only">
    <a class="button primary" href="/write"><Icon name={icons.pen_line}/>"Write a memory"</a>
    <span class="end"><PrintButton/></span>
  </div>
  <BookPages
    storyteller={@book.storyteller}
    dedication="Your own copy, with {@book.pages.size.with_noun("memory", "memories")}"
    birth_year={@book.birth_year}
    pages={@book.pages.map(own => own.page)}
  >
    view under(position) {
      if @book.pages.get(position) is some(own) {
        <Margin own={own} relatives={@book.relatives}>
          for way in Way.all {
            other = neighbor(@book.pages, position, way) else continue
            <button
              id="move-{position}-{way.name}"
              class="ghost small {way.name}"
              aria-label="{way.label}: {own.page.title}"
              on.click={await move(own, position, way, other)}
            >
              <Icon name={if way is :earlier { icons.arrow_up } else { icons.arrow_down }}/>
              {way.label}
            </button>
          }
        </Margin>
      }
    }
    <p class="empty">
      "Each memory that you write will find its place here, in the order you lived it."
    </p>
  </BookPages>
}

// `children` goes beside the link to change it.
view Margin(own: OwnPage, relatives: [Text], children: view()) {
  <footer class="row screen-only">
    <span class="readers">
      if own.readers.is_empty() {
        <Icon name={icons.lock}/>
        "Only you"
      } else {
        <Icon name={icons.users}/>
        <span>
          "For " <ReaderNames key={own.id} relatives={relatives} positions={own.readers}/>
        </span>
      }
    </span>
    <span class="end actions">
      children()
      <a class="button ghost small" href="/book/{own.id}" aria-label="Change {own.page.title}">
        <Icon name={icons.pencil}/>
        "Change"
      </a>
    </span>
  </footer>
}
