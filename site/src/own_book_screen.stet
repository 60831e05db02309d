// The storyteller's own book, which has every memory and says who can read it.
import icons { Icon }
import page
import widgets/toasts
import ../../src/books { OwnPage }
import ../../src/memories
import ./book_pages { BookPages, Leaf, PrintButton }
import ./dated { Dated }
import ./layout { Shell }
import ./reader_names { ReaderNames }

table Way | label: Str | step: Int {
  earlier | "Earlier"  | -1
  later   | "Later"    | 1
}

// `id` and `title` are those of the neighbor that a memory would change places with.
data Swap { key way: Way, id: Text, title: Text }

// A memory can only change places with a neighbor of the same date.
fn swaps_at(pages: [OwnPage], position: Int) -> List<Swap> {
  Way.all.filter_map(way => {
    (own, other) = (try pages.get(position), try pages.get(position + way.step))
    if other.page.date() != own.page.date() { return none }
    Swap { way, id: other.id, title: other.page.title }
  })
}

data Notes { id: Text, readers: List<Int>, swaps: List<Swap> }

fn leaves_of(pages: [OwnPage]) -> List<Leaf<Notes>> {
  List.filled_by(pages.size, position => {
    own = pages[position]
    Leaf {
      position,
      page: own.page,
      margin: Notes { id: own.id, readers: own.readers, swaps: swaps_at(pages, position) },
    }
  })
}

fn buttons_top(position: Int) -> F64? { page.rect("#memory-{position + 1} .actions")?.y }

// Focuses the button that goes on the same way, or else the one that goes back.
fn focus_button(pages: [OwnPage], position: Int, pressed: Way) {
  offered = swaps_at(pages, position).map(swap => swap.way)
  way = if offered.has(pressed) { pressed } else { offered.first() else return }
  Window.focus("move-{position}-{way.name}")
}

fn scroll_buttons_to(position: Int, top: F64) {
  (some(now), some(html)) = (buttons_top(position), page.rect("html")) else return
  Window.scroll("html", 0, (now - html.y - top).round().to_int() else return)
}

view OwnBookScreen() at "/book" in Shell {
  live book = await Server.books.mine()
  live relatives = @book.relatives

  // The memory's buttons stay under her finger, however long the one that it passes.
  fn move(leaf: Leaf<Notes>, swap: Swap) {
    (id, top) = (leaf.margin.id, buttons_top(leaf.position))
    (first, second) = if swap.way is :earlier { (swap.id, id) } else { (id, swap.id) }
    await Server.memories.swap(first, second)
    side = if swap.way is :earlier { "before" } else { "after" }
    toasts.show("“{leaf.page.title}” now comes {side} “{swap.title}”.", duration: 3s)

    await next_draw()
    now_at = @book.pages.find_where(it => it.id == id) else return
    focus_button(@book.pages, now_at, swap.way)
    scroll_buttons_to(now_at, top else return)
  }

  <title>"Your book"</title>
  <div class="row screen-only">
    <a class="button primary" href="/write"><Icon name={icons.pen_line}/>"Write a memory"</a>
    <span class="end"><PrintButton/></span>
  </div>
  <BookPages
    storyteller={@book.storyteller}
    dedication="Your own copy, with {@book.pages.size.with_noun("memory", "memories")}"
    birth_year={@book.birth_year}
    leaves={leaves_of(@book.pages)}
  >
    view under(leaf) {
      <Margin leaf={leaf} relatives={@relatives} on.swap={await move(leaf, value)}/>
    }
    <p class="empty">
      "Each memory that you write will find its place here, in the order you lived it."
    </p>
  </BookPages>
}

view Margin(leaf: Leaf<Notes>, relatives: [Text], on.swap: Swap) {
  <footer class="row screen-only">
    <span class="readers">
      if leaf.margin.readers.is_empty() {
        <Icon name={icons.lock}/>
        "Only you"
      } else {
        <Icon name={icons.users}/>
        <span>
          "For "
          <ReaderNames key={leaf.margin.id} relatives={relatives} positions={leaf.margin.readers}/>
        </span>
      }
    </span>
    <span class="end actions">
      for swap in leaf.margin.swaps {
        <button
          id="move-{leaf.position}-{swap.way.name}"
          class="ghost small {swap.way.name}"
          aria-label="{swap.way.label}: {leaf.page.title}"
          on.click={await on.swap(swap)}
        >
          <Icon name={if swap.way is :earlier { icons.arrow_up } else { icons.arrow_down }}/>
          {swap.way.label}
        </button>
      }
      <a
        class="button ghost small"
        href="/book/{leaf.margin.id}"
        aria-label="Change {leaf.page.title}"
      >
        <Icon name={icons.pencil}/>
        "Change"
      </a>
    </span>
  </footer>
}
