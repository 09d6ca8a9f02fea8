// Changes the first element inside <article>.
fn changed(body: Str, change: fn(edit Draft)) -> Text {
  article = document.read("<article>{body}</article>")
  var draft = Draft(article)
  change(edit draft)
  splice.apply(article.source, article.elements[1].span(), draft.edits())
}

test "an attribute is set without touching the others" {
  expect changed(
    `<a grid="1" alt=' rid="2"' rid = '3'/>`,
    draft => draft.set_attribute(1, "rid", "b'"),
  ) == `<a grid="1" alt=' rid="2"' rid = 'b&apos;'/>`
  expect changed("<a>x</a>", draft => draft.set_attribute(1, "id", "b")) == `<a id="b">x</a>`
}

test "a label goes where JATS allows it" {
  expect changed("<fig><object-id/><p/></fig>", draft => draft.prepend(1, "<label/>"))
    == "<fig><object-id/><label/><p/></fig>"
  expect changed("<fig/>", draft => {
    draft.prepend(1, "<label/>")
    draft.set_attribute(1, "id", "f")
  }) == `<fig id="f"><label/></fig>`
}

test "words go without their markup, and markup without its words" {
  expect changed("<p>a <bold>b</bold></p>", draft => draft.delete_words(3, 5))
    == "<p>a<bold></bold></p>"
  expect changed("<p>a <bold>b</bold></p>", draft => draft.unwrap(2)) == "<p>a b</p>"
}
