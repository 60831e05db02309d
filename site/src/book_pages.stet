// How a book is laid out, on the screen and on paper.
import icons { Icon }
import ../../share/decades
import ../../src/books { Page }
import ./dated { Dated }

// Each memory is drawn from its own Leaf. If it read the whole book, then after any change the
// whole book would be compared once for each memory. `margin` is what goes below the page.
pub data Leaf<M> { key position: Int, page: Page, margin: M }
data Chapter<M> { key decade: Int, leaves: List<Leaf<M>> }

// The pages are already in order, so a chapter begins wherever the decade changes.
fn chapters_of<M: Owned + Copy>(leaves: [Leaf<M>], birth_year: Int) -> List<Chapter<M>> {
  var chapters = List<Chapter<M>>()
  for leaf in leaves {
    decade = decades.decade_of(leaf.page.year, birth_year)
    if chapters.last()?.decade != decade { chapters.push(Chapter { decade, leaves: [] }) }
    chapters[chapters.size - 1].leaves.push(leaf)
  }

  chapters
}

fn chapter_title(decade: Int) -> Text {
  if decade == decades.before_birth { "Before I was born" } else { "My {decades.name(decade)}" }
}

fn dateline(page: Page, birth_year: Int) -> Text {
  var parts: List<Text> = [page.date().label()]
  if page.year > birth_year { parts.push("age {page.year - birth_year}") }
  if page.counted_from is some(phrase) { parts.push(phrase) }
  parts.join(" · ")
}

// `under` draws what goes below each page, and `children` stands in for the
// chapters while there are none.
pub view BookPages<M: Owned + Copy>(
  storyteller: Str,
  dedication: Str,
  birth_year: Int,
  leaves: [Leaf<M>],
  under: view(Leaf<M>),
  children: view(),
) {
  live chapters = chapters_of(leaves, birth_year)

  <div class="book">
    <div class="cover">
      <Icon name={icons.feather}/>
      <h1>"The memories of {storyteller}"</h1>
      <p class="dedication">{dedication}</p>
      if not leaves.is_empty() { <Contents chapters={@chapters.map(it => it.decade)}/> }
    </div>
    if leaves.is_empty() { children() }
    for chapter in @chapters {
      <div class="chapter" id="chapter-{chapter.decade + 1}">
        <h2>{chapter_title(chapter.decade)}</h2>
        for leaf in chapter.leaves {
          <article id="memory-{leaf.position + 1}">
            <MemoryText page={leaf.page} birth_year={birth_year}/>
            under(leaf)
          </article>
        }
      </div>
    }
  </div>
}

// `chapters` has their decades.
view Contents(chapters: [Int]) {
  <nav class="contents screen-only" aria-label="Chapters">
    for decade in chapters {
      <a href="#chapter-{decade + 1}">{chapter_title(decade)}</a>
    }
  </nav>
}

view MemoryText(page: Page, birth_year: Int) {
  <p class="dateline">{dateline(page, birth_year)}</p>
  <h3>{page.title}</h3>
  if page.asked is some(asked) {
    <p class="asked">"{asked.asker} asked: " <em>{asked.text}</em></p>
  }
  <p class="story">{page.text}</p>
}

pub view PrintButton() {
  <button class="ghost" on.click={Window.print()}><Icon name={icons.printer}/>"Print"</button>
}
