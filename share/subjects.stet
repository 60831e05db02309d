// What a question can be about. The list is fixed, so that a closed subject can't come back under
// another spelling.
pub table Subject | label: Str {
  parents         | "Parents and ancestors"
  siblings        | "Brothers and sisters"
  home            | "Homes and moving"
  school          | "School"
  friends         | "Friends"
  love            | "Love and marriage"
  children        | "Children and grandchildren"
  work            | "Work"
  money           | "Money"
  food            | "Food and cooking"
  traditions      | "Holidays and traditions"
  pastimes        | "Play, music and pastimes"
  travel          | "Travel"
  faith           | "Faith"
  politics        | "Politics and world events"
  war             | "War"
  health          | "Health and illness"
  loss            | "Death and loss"
  lessons         | "Lessons and regrets"
}
