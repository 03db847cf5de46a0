import ./entries { leg, scored }
import ./writing { write }

test "a new bog is never one that's been dug" {
  book = Logbook { entries: [scored(:fen, 9999, 2), scored(:fen, 1, 2)] }
  expect untouched_bog(book, :fen, 9998).number == 2
  expect untouched_bog(book, :moor, 9998).number == 9999
}

test "an expedition begins on the moor, and only if none of its bogs has been dug" {
  var book = Logbook { entries: [scored(:forest, 1, 2), scored(:fen, 1, 2)] }
  expect first_dug(book, 1) == Dig { site: :fen, number: 1 }
  expect not write(edit book, leg(scored(:moor, 1, 2)))
    and not write(edit book, leg(scored(:fen, 2, 2)))
  expect write(edit book, leg(scored(:moor, 2, 2)))
  expect has_begun(book, 2) and not has_begun(book, 1)
}

test "an expedition holds its bogs until it's lost, and then frees those that it never reached" {
  var book = Logbook { entries: [leg(scored(:moor, 1, 2))] }
  expect Site.all.all(site => untouched_bog(book, site, 0).number == 2)
  expect not write(edit book, scored(:fen, 1, 2)) and not write(edit book, leg(scored(:moss, 1, 2)))

  expect write(edit book, leg(scored(:fen, 1, 0)))
  expect Site.all.map(site => untouched_bog(book, site, 0).number) == [2, 2, 1, 1]
  lost = expedition(book, 1)
  expect not write(edit book, leg(scored(:moss, 1, 2))) and write(edit book, scored(:moss, 1, 2))
  expect expedition(book, 1) == lost and lost.progress() == :lost(:fen)
}

test "a new expedition can be any that has no bog dug" {
  book = Logbook {
    entries: [leg(scored(:moor, 2, 0)), scored(:forest, 4, 2), scored(:fen, 9998, 2)],
  }

  numbers = untouched_expeditions(book)
  expect numbers.size == 9996 and numbers[..3] == [1, 3, 5] and numbers[9994..] == [9997, 9999]
}
