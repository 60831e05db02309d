// A picture of her life, with a mark for each year that grows with the memories from it.
import ../../share/decades
import ../../src/coverage { Decade }

// `years` has the year of each memory.
pub view LifeMap(life: [Decade], years: [Int]) {
  <section>
    <h2>"Your life so far"</h2>
    <ol class="life">
      for decade in life { <DecadeTile decade={decade} years={years}/> }
    </ol>
  </section>
}

view DecadeTile(decade: Decade, years: [Int]) {
  <li>
    <a href="/write/decade/{decade.number}">
      <strong>{decades.name(decade.number)}</strong>
      <span class="marks" aria-hidden="true">
        for year in decade.first_year..=decade.last_year {
          count = years.count(it => it == year)
          <span
            class="level-{min(count, 3)}"
            title="{year}: {count.with_noun("memory", "memories")}"
          ></span>
        }
      </span>
      <small>"From {decade.first_year}"</small>
      <small class="count">
        if decade.memory_count == 0 {
          "Unexplored"
        } else {
          {decade.memory_count.with_noun("memory", "memories")}
        }
      </small>
    </a>
  </li>
}
