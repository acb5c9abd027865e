// A continued team goes where the page references say, whichever lookalike has the closer label.
import ./outline { reading }

fn outline_of(text: Str) -> Text { reading(text).lines()[0] }

test "the team goes to the longer label that points to it" {
  text = """
    Page 1
                Ann Lee
                   |
          +--------+--------+
          |                 |
      Ben Ruiz           Cy Young
     Supervisor        (see page 3)
    (see page 2)

    Page 2
      Supervisor
     (continued)
          |
          Al

    Page 3
       Cy Young
          |
      Supervisor ...... Ben Ruiz (page 1)
    """
  wanted = "Ann Lee(Ben Ruiz / Supervisor(Al) Cy Young(Supervisor))"
  expect reading(text) == "{wanted} Supervisor>Ben Ruiz / Supervisor"
  expect reading(text.cut_text(" ...").0) == wanted
}

test "a team from the previous page doesn't go two pages back" {
  text = """
    Page 1
             Ann
              |
        +-----+-----+
        |           |
    Supervisor      Cy
    (continued)

    Page 2
        Cy
        |
    Supervisor

    Page 3
    Supervisor
    (from previous page)
        |
        Al

    Page 4
    Supervisor
    (from page 1)
        |
        Bo
    """
  expect outline_of(text) == "Ann(Supervisor(Bo) Cy(Supervisor(Al)))"
}
