// Whole charts with dotted lines that the reader has to warn about.
import ./outline { reading }

const crossing =
  "the dotted lines that meet here were read as joined, and may have been meant to cross"

test "dotted lines that cross are read as joined, with a note" {
  page = """
                     Ada
                      |
     +----------------+----------------+
     |                |                |
    Ben              Cy               Di
     |                :                |
    Eve ..............:.............. Fay
     |                :
     +-----------+    :
     |           |    :
    Hal         Gus Hale
    """
  expect reading(page).lines()
    == ["Ada(Ben(Eve(Hal Gus Hale)) Cy Di(Fay)) Eve>Cy Fay>Cy Gus Hale>Cy", "7:19: {crossing}"]
}
