fn listed(listing: Str, markers: [Marker] = []) -> Revisions {
  var revisions = Revisions(markers)
  _ = revisions.merge(listing)
  revisions
}

test "a listing may be in any order, skip numbers and leave out titles" {
  revisions = listed("30\tThird change\r\n\n  4  First \n12\n4 First")
  expect revisions.numbers == [4, 12, 30]
  expect revisions.listing() == "4 First\n12 \n30 Third change\n"
  expect revisions.between(4, 30) == [12] and revisions.between(12, 30).is_empty()
}

test "a later listing adds revisions and forgets none" {
  var revisions = listed("1 a\n2 b\n5 e")
  expect revisions.merge("5 e\n3 c\n8 h")
  expect revisions.numbers == [1, 2, 3, 5, 8]
  expect not revisions.merge("8 h") and not revisions.merge("")
}

test "a listing with a bad line adds nothing" {
  var revisions = listed("1")
  bad = each("r3", "-3", "3x", "99999999999999999999")
  expect revisions.merge("2\n{bad}") fails :bad_line(2)
  expect revisions.numbers == [1]
}

test "a listing that may have skipped some revisions is refused" {
  var revisions = listed("1\n2")
  expect revisions.merge("4\n5") fails :gap(2, 4)
  expect revisions.merge("3\n5")

  // It begins at its lowest number, wherever that line is.
  expect revisions.merge("9\n7") fails :gap(5, 7)
  expect revisions.merge("9\n6")
}

test "a listing of older revisions has to reach the known ones" {
  var revisions = listed("8\n9")
  expect revisions.merge("6\n1") fails :earlier_gap(6, 8)
  expect revisions.numbers == [8, 9]
  expect revisions.merge("7\n4") and revisions.merge("1\n9")
}

test "a listing reads back" (numbers: List<Revision>, title: Text) {
  one_line = title.replace("\n", " ")
  revisions = listed(numbers.map(number => "{number} {one_line}\n").join(""))
  expect Set.of(revisions.numbers) == Set.of(numbers)
  expect listed(revisions.listing()) == revisions
}

fn Revisions.marked(self) -> List<Revision> { @numbers.filter(number => @is_marked(number)) }

test "a marker matches exactly, anywhere in the title, and never in the number" {
  listing = """
    1 [docs] Fix a typo
    2 Use simd
    3 [Docs] Fix a typo
    4 docs and code
    5 Edit guide.md again
    6 Reword the guide [docs]
    7 Unroll 4 times
    14
    """

  expect listed(listing, ["[docs]", ".md", "4"]).marked() == [1, 5, 6, 7]
  expect listed(listing, ["[docs] ", " docs", "*"]).marked() == [1]
  expect listed(listing).marked().is_empty()
}

test "a mark goes by the title as it was last listed" {
  var revisions = listed("1 [docs]\n2 [docs]\n3 [docs]\n4 Code", ["[docs]"])
  expect revisions.merge("2 Code\n3\n4 [docs]")
  expect revisions.marked() == [1, 4]
}
