import ./outline { reading }

test "a page number beside a title numbers its page, and shows that one is lost" {
  text = """
    Acme Ltd        Page 1 of 3

        Ann
         |
        Ben

    Acme Ltd        Page 2 of 3

        Ben
         |
        Cy
    """
  expect reading(text).lines() == [
    "Ann(Ben(Cy))",
    `1:1: left out "Acme Ltd", which no line joins to the chart`,
    `7:1: left out "Acme Ltd", which no line joins to the chart`,
    "7:1: page 3 is missing from the file",
  ]
}
