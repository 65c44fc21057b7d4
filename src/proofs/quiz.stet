// The step that privacy.stet needs for a student's quiz.
part of quiz

pub proof fn sheets_alike(a: State, b: State, user: User, id: Text) {
  require privacy.look_alike(a, b, user)
  claim if sheet(user, a, id) returns x and sheet(user, b, id) returns y { identical(x, y) }

  if sheet(user, a, id) returns _ and sheet(user, b, id) returns _ {
    prove sheet.given(user, a, id).passes() == sheet.given(user, b, id).passes()
    prove every n in 0..sheet.given(user, a, id).passes() + 1 {
      identical(sheet.given(user, a, id).after(n).asked, sheet.given(user, b, id).after(n).asked)
    }
  }
}
