test "a whole roast has three phases" {
  marks = Marks { yellowing: 270, first_crack: 480, tipped: 600 }
  expect marks.phases(600) == Phases { drying: 270, browning: 210, final: 120 }
  expect marks.phases(600).shares_of(100) == Phases { drying: 45, browning: 35, final: 20 }
}

test "the phase that's under way runs to the present" {
  expect Marks {}.phases(99) == Phases { drying: 99, browning: 0, final: 0 }
  expect Marks { yellowing: 270 }.phases(300) == Phases { drying: 270, browning: 30, final: 0 }
}

test "first crack can be marked though yellowing was missed, but not the other way round" {
  var marks = Marks.new()
  expect marks.mark(:first_crack, 480)
  expect not marks.mark(each(:yellowing, :first_crack), 490)
  expect marks.phases(500) == Phases { drying: 480, browning: 0, final: 20 }
}

test "a mark is cleared alone" {
  var marks = Marks { yellowing: 270, tipped: 600 }
  marks.clear(:yellowing)
  expect marks == Marks { tipped: 600 }
  marks.clear(:tipped)
  expect marks == Marks {}
}

test "a mark moves as far back as the one before it" {
  var marks = Marks { yellowing: 270, first_crack: 480 }
  expect marks.place(:first_crack, 270) and not marks.place(:first_crack, 269)
  expect marks == Marks { yellowing: 270, first_crack: 270 }
}

test "a mark moves as far on as the one after it" {
  var marks = each(Marks { first_crack: 480, tipped: 600 }, Marks { tipped: 480 })
  expect marks.place(:yellowing, 480) and not marks.place(:yellowing, 481)
  expect marks.yellowing == 480
}

test "three equal phases still make a hundred percent" {
  expect Phases { drying: 7, browning: 7, final: 7 }.shares_of(100)
    == Phases { drying: 33, browning: 34, final: 33 }
}
