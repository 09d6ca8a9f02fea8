import ./plain
import ./renumber
import ./samples

type Index = Int where 0 <= it <= 3

// `#` tells the entries apart.
table Wording  | text: Str                                  | points_back: Bool {
  full         | "Lee J. Beams, part #. 2019."              | false
  compound     | "Lee J., Phys. Rev. #, 1 (1990); ibid. 9." | false
  ibid         | "Ibid., p. #."                             | true
  same_journal | "S. Kim, <italic>ibid.</italic> #, 7."     | true
  idem         | "Idem, Ties, part #."                      | true
  same_author  | "———. Struts, part #."                     | true
}

test "an entry that points back still follows the same one, or else the run is refused" (
  wordings: (Wording, Wording, Wording),
  cited: List<Index>,
) {
  all = [Wording.full, wordings.0, wordings.1, wordings.2]
  var list = "", order = List<Int>()
  for at, wording in all {
    list.add("<ref id=\"r{at}\"><label>{at + 1}</label>{wording.text.replace("#", "{at}")}</ref>")
  }

  for at in cited.map(at => Int(at)) + [0, 1, 2, 3] { order.push_unique(at) }
  is_stranded =
    order.any(at => all[at].points_back and order.find(at) != order.find(at - 1).map(n => n + 1))
  paragraph = cited.map(at => "See @r{at}:[{at + 1}]@.").join(" ")
  corrected = renumber.correct(samples.source(paragraph, list)) catch renumber.Refused(_) {
    expect is_stranded
    return
  }

  entries = corrected.file.utf8_lossy().split_text("<ref ").map(entry => copy entry)
  expect not is_stranded
  expect entries[1..].map(entry => plain.inside(entry, "id=\"", "\"")) == order.map(at => "r{at}")
}
