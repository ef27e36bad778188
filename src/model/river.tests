// Makes dams from words such as "a>b", which says that b is the next dam below a.
pub fn linked(links: Str) -> Dams {
  var dams = Dams()
  for link in links.words() {
    (id, next) = link.cut('>')
    dams[id] = Dam { name: id, county: "Alder", trigger: 2, next_id: next.map(it => Text(it)) }
  }

  dams
}

test "a dam's own river is below it, but a branch that joins it isn't" {
  dams = linked("d a>c b>c c>d")
  expect below(dams, "a") == ["c", "d"]
  expect below(dams, "d").is_empty() and below(dams, "unlisted").is_empty()
  expect not runs_in_circle(dams, each("a", "c", "d"))
}

test "a circle is noticed, and is only gone round once" {
  expect runs_in_circle(linked(each("a>a", "a>b b>a", "a>b b>c c>a")), "a")
  expect below(linked("a>b b>c c>b"), "a") == ["b", "c"]
}
