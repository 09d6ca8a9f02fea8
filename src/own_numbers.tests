import ./outcomes { notes_on }

test "a number that's typed in its own equation is reported if it changes" {
  own: Text = each(`<tex-math>x \tag{2}</tex-math>`, "x = y (2)")
  equation = "<disp-formula id=\"e1\"><label>(2)</label>{own}</disp-formula>"
  expect notes_on("", equation) == ["equation 2 is now equation 1, but may show its old number too"]
  expect notes_on("", equation.replace("2", "1")).is_empty()
}
