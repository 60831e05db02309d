// How a book is laid out, on the screen and on paper.
import icons { Icon }
import ../../share/decades
import ../../share/months
import ../../src/books { Page }

data Chapter { key decade: Int, positions: List<Int> }

// The pages are already in order, so a chapter begins wherever the decade changes.
fn chapters_of(pages: [Page], birth_year: Int) -> List<Chapter> {
  var chapters = List<Chapter>()
  for position, page in pages {
    decade = decades.decade_of(page.year, birth_year)
    if chapters.last()?.decade != decade { chapters.push(Chapter { decade, positions: [] }) }
    chapters[chapters.size - 1].positions.push(position)
  }

  chapters
}

fn chapter_title(decade: Int) -> Text {
  if decade == decades.before_birth { "Before I was born" } else { "My {decades.name(decade)}" }
}

fn dateline(page: Page, birth_year: Int) -> Text {
  var parts: List<Text> = [months.label(page.year, page.part)]
  if page.year > birth_year { parts.push("age {page.year - birth_year}") }
  if page.counted_from is some(phrase) { parts.push(phrase) }
  parts.join(" · ")
}

// `under` draws what goes below the page at each position, and `children` stands in for the
// chapters while there are none.
pub view BookPages(
  storyteller: Str,
  dedication: Str,
  birth_year: Int,
  pages: [Page],
  under: view(Int),
  children: view(),
) {
  live chapters = chapters_of(pages, birth_year)

  <div class="book">
    <div class="cover">
      <Icon name={icons.feather}/>
      <h1>"The memories of {storyteller}"</h1>
      <p class="dedication">{dedication}</p>
      if not pages.is_empty() { <Contents chapters={@chapters}/> }
    </div>
    if pages.is_empty() { children() }
    for chapter in @chapters {
      <div class="chapter" id="chapter-{chapter.decade + 1}">
        <h2>{chapter_title(chapter.decade)}</h2>
        for position in chapter.positions {
          <article id="memory-{position + 1}">
            <MemoryText page={pages[position]} birth_year={birth_year}/>
            under(position)
          </article>
        }
      </div>
    }
  </div>
}

view Contents(chapters: [Chapter]) {
  <nav class="contents screen-only" aria-label="Chapters">
    for chapter in chapters {
      <a href="#chapter-{chapter.decade + 1}">{chapter_title(chapter.decade)}</a>
    }
  </nav>
}

view MemoryText(page: Page, birth_year: Int) {
  <p class="dateline">{dateline(page, birth_year)}</p>
  <h3>{page.title}</h3>
  if page.asked is some(asked) {
    <p class="asked">"{asked.asker} asked: " <em>{asked.text}</em></p>
  }
  <p class="story">{page.text}</p>
}

pub view PrintButton() {
  <button class="ghost" on.click={Window.print()}><Icon name={icons.printer}/>"Print"</button>
}
