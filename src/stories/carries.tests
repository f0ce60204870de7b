// Whole scripts in which stranded exceptions are carried, run through the real main.
import server/scenarios { CommandResult }
import ../helpers { on_each }
import ../main { expect_run }

test "a cancellation and a move are carried, which outlasts a crash" with scenarios {
  input = """
    devices ann bob
    ann: create standup from 2027-01-04 weekly mon at 09:00
    wait 100
    ann: cancel standup 2027-01-11
    ann: move standup 2027-01-18 to 2027-01-20 at 14:00
    bob: change standup weekly tue at 10:00
    wait 100
    ann: carry standup 2027-01-11 to 2027-01-12
    ann: carry standup 2027-01-18 to 2027-01-19
    ann: crash
    ann: restart
    agenda 2027-01-11 2027-01-24
    wait 100
    agenda 2027-01-11 2027-01-24
    """
  apart = """
    agenda from mon 2027-01-11 to sun 2027-01-24
      ann
        tue 2027-01-12 10:00 standup, canceled by ann
        wed 2027-01-20 14:00 standup, moved from tue 2027-01-19 by ann
      bob
        tue 2027-01-12 10:00 standup
        tue 2027-01-19 10:00 standup
        stranded: mon 2027-01-11 standup, canceled by ann
        stranded: mon 2027-01-18 standup, moved to wed 2027-01-20 14:00 by ann

    """
  stdout = apart + on_each(["ann", "bob"], """
    agenda from mon 2027-01-11 to sun 2027-01-24
      tue 2027-01-12 10:00 standup, canceled by ann
      wed 2027-01-20 14:00 standup, moved from tue 2027-01-19 by ann
    """)
  expect_run(input, CommandResult { stdout })
}

test "what an ending strands can be carried to an earlier date" with scenarios {
  input = """
    devices ann
    ann: create course from 2027-01-04 weekly mon at 18:00 ends after 4
    ann: move course 2027-01-25 to 2027-01-30 at 10:00
    ann: end course after 3
    ann: carry course 2027-01-25 to 2027-01-18
    agenda 2027-01-01 2027-02-28
    ann: end course after 4
    agenda 2027-01-01 2027-02-28
    """
  stdout = """
    agenda from fri 2027-01-01 to sun 2027-02-28
      ann
        mon 2027-01-04 18:00 course
        mon 2027-01-11 18:00 course
        sat 2027-01-30 10:00 course, moved from mon 2027-01-18 by ann
    agenda from fri 2027-01-01 to sun 2027-02-28
      ann
        mon 2027-01-04 18:00 course
        mon 2027-01-11 18:00 course
        mon 2027-01-25 18:00 course
        sat 2027-01-30 10:00 course, moved from mon 2027-01-18 by ann

    """
  expect_run(input, CommandResult { stdout })
}

test "a carried exception doesn't return, and others' stay behind" with scenarios {
  input = """
    devices ann bob
    ann: create standup from 2027-01-04 weekly mon at 09:00
    wait 100
    ann: cancel standup 2027-01-11
    bob: move standup 2027-01-11 to 2027-01-15 at 16:00
    bob: change standup weekly tue
    wait 100
    ann: carry standup 2027-01-11 to 2027-01-12
    wait 100
    agenda 2027-01-11 2027-01-17
    bob: change standup weekly mon
    wait 100
    agenda 2027-01-11 2027-01-17
    """
  stdout = on_each(["ann", "bob"], """
    agenda from mon 2027-01-11 to sun 2027-01-17
      tue 2027-01-12 09:00 standup, canceled by ann
      stranded: mon 2027-01-11 standup, moved to fri 2027-01-15 16:00 by bob
    agenda from mon 2027-01-11 to sun 2027-01-17
      fri 2027-01-15 16:00 standup, moved from mon 2027-01-11 by bob
      stranded: tue 2027-01-12 standup, canceled by ann
    """)
  expect_run(input, CommandResult { stdout })
}

test "a carried exception can be stranded and carried again" with scenarios {
  input = """
    devices ann bob
    ann: create standup from 2027-01-04 weekly mon at 09:00
    wait 100
    ann: cancel standup 2027-01-11
    bob: change standup weekly tue
    wait 100
    ann: carry standup 2027-01-11 to 2027-01-12
    bob: change standup weekly wed
    wait 100
    agenda 2027-01-11 2027-01-17
    ann: carry ann/standup 2027-01-12 to 2027-01-13
    wait 100
    agenda 2027-01-11 2027-01-17
    """
  stdout = on_each(["ann", "bob"], """
    agenda from mon 2027-01-11 to sun 2027-01-17
      wed 2027-01-13 09:00 standup
      stranded: tue 2027-01-12 standup, canceled by ann
    agenda from mon 2027-01-11 to sun 2027-01-17
      wed 2027-01-13 09:00 standup, canceled by ann
    """)
  expect_run(input, CommandResult { stdout })
}

test "a carry that's refused changes nothing" with scenarios {
  input = """
    devices ann bob
    ann: create standup from 2027-01-04 weekly mon at 09:00
    wait 100
    ann: cancel standup 2027-01-11
    ann: change standup weekly tue
    ann: end standup on 2027-01-19
    ann: move standup 2027-01-05 to 2027-01-06 at 11:00
    wait 100
    bob: carry standup 2027-01-11 to 2027-01-12
    ann: carry standup 2027-01-05 to 2027-01-12
    ann: carry standup 2027-01-18 to 2027-01-19
    ann: carry standup 2027-01-11 to 2027-01-11
    ann: carry standup 2027-01-11 to 2027-01-13
    ann: carry standup 2027-01-11 to 2027-01-26
    agenda 2027-01-04 2027-01-31
    """
  stdout = on_each(["ann", "bob"], """
    agenda from mon 2027-01-04 to sun 2027-01-31
      wed 2027-01-06 11:00 standup, moved from tue 2027-01-05 by ann
      tue 2027-01-12 09:00 standup
      tue 2027-01-19 09:00 standup
      stranded: mon 2027-01-11 standup, canceled by ann
    """)
  stderr = """
    recur: line 9: refused: this device has no stranded exception of its own on that date
    recur: line 10: refused: this device has no stranded exception of its own on that date
    recur: line 11: refused: this device has no stranded exception of its own on that date
    recur: line 12: refused: no occurrence has that original date
    recur: line 13: refused: no occurrence has that original date
    recur: line 14: refused: no occurrence has that original date

    """
  expect_run(input, CommandResult { exit_code: 1, stdout, stderr })
}

test "a carried move replaces the one shown, and can be restored" with scenarios {
  input = """
    devices ann bob
    ann: create standup from 2027-01-04 weekly mon at 09:00
    wait 100
    bob: move standup 2027-01-11 to 2027-01-13 at 14:00
    ann: change standup weekly tue
    ann: move standup 2027-01-12 to 2027-01-14 at 08:00
    wait 100
    bob: carry standup 2027-01-11 to 2027-01-12
    wait 100
    agenda 2027-01-11 2027-01-17
    ann: restore standup 2027-01-12
    wait 100
    agenda 2027-01-11 2027-01-17
    """
  stdout = on_each(["ann", "bob"], """
    agenda from mon 2027-01-11 to sun 2027-01-17
      wed 2027-01-13 14:00 standup, moved from tue 2027-01-12 by bob
    agenda from mon 2027-01-11 to sun 2027-01-17
      tue 2027-01-12 09:00 standup
    """)
  expect_run(input, CommandResult { stdout })
}

test "a carried move merges like any other" with scenarios {
  input = """
    devices ann bob
    ann: create standup from 2027-01-04 weekly mon at 09:00
    wait 100
    bob: move standup 2027-01-11 to 2027-01-13 at 14:00
    ann: change standup weekly tue
    wait 100
    bob: carry standup 2027-01-11 to 2027-01-12
    ann: move standup 2027-01-12 to 2027-01-14 at 08:00
    wait 100
    agenda 2027-01-11 2027-01-17
    ann: delete standup
    wait 100
    agenda 2027-01-11 2027-01-17
    """
  stdout = on_each(["ann", "bob"], """
    agenda from mon 2027-01-11 to sun 2027-01-17
      thu 2027-01-14 08:00 standup, moved from tue 2027-01-12 by ann
    agenda from mon 2027-01-11 to sun 2027-01-17
      nothing scheduled
      stranded: tue 2027-01-12 standup, moved to thu 2027-01-14 08:00 by ann (series ended by ann)
      stranded: tue 2027-01-12 standup, moved to wed 2027-01-13 14:00 by bob (series ended by ann)
    """)
  expect_run(input, CommandResult { stdout })
}

test "a carried cancellation joins other people's, which outlast it" with scenarios {
  input = """
    devices ann bob cat
    ann: create s from 2027-01-04 weekly mon at 09:00
    ann: cancel s 2027-01-18
    ann: change s weekly tue
    wait 100
    bob: cancel s 2027-01-19
    cat: cancel s 2027-01-19
    wait 100
    ann: carry s 2027-01-18 to 2027-01-19
    ann: change s weekly wed
    wait 100
    agenda 2027-01-18 2027-01-24
    ann: carry s 2027-01-19 to 2027-01-20
    ann: change s weekly tue
    wait 100
    agenda 2027-01-18 2027-01-24
    """
  stdout = on_each(["ann", "bob", "cat"], """
    agenda from mon 2027-01-18 to sun 2027-01-24
      wed 2027-01-20 09:00 s
      stranded: tue 2027-01-19 s, canceled by ann
      stranded: tue 2027-01-19 s, canceled by bob
      stranded: tue 2027-01-19 s, canceled by cat
    agenda from mon 2027-01-18 to sun 2027-01-24
      tue 2027-01-19 09:00 s, canceled by bob
      stranded: wed 2027-01-20 s, canceled by ann
    """)
  expect_run(input, CommandResult { stdout })
}

test "an author cancels a date only once, and one restore lifts everyone's" with scenarios {
  input = """
    devices ann bob
    ann: create s from 2027-01-04 weekly mon at 09:00
    wait 100
    bob: cancel s 2027-01-11
    bob: cancel s 2027-01-18
    ann: change s weekly tue
    ann: cancel s 2027-01-19
    wait 100
    bob: carry s 2027-01-11 to 2027-01-19
    bob: carry s 2027-01-18 to 2027-01-19
    wait 100
    ann: change s weekly wed
    agenda 2027-01-18 2027-01-24
    ann: change s weekly tue
    ann: restore s 2027-01-19
    wait 100
    agenda 2027-01-18 2027-01-24
    """
  apart = """
    agenda from mon 2027-01-18 to sun 2027-01-24
      ann
        wed 2027-01-20 09:00 s
        stranded: tue 2027-01-19 s, canceled by ann
        stranded: tue 2027-01-19 s, canceled by bob
      bob
        tue 2027-01-19 09:00 s, canceled by ann

    """
  stdout = apart + on_each(["ann", "bob"], """
    agenda from mon 2027-01-18 to sun 2027-01-24
      tue 2027-01-19 09:00 s
    """)
  expect_run(input, CommandResult { stdout })
}

test "a carried cancellation outlasts a restore of the one that it replaced" with scenarios {
  input = """
    devices ann bob
    ann: create s from 2027-01-04 weekly mon at 09:00
    ann: cancel s 2027-01-11
    ann: change s weekly tue
    ann: cancel s 2027-01-12
    wait 100
    ann: carry s 2027-01-11 to 2027-01-12
    bob: restore s 2027-01-12
    wait 100
    agenda 2027-01-11 2027-01-17
    """
  stdout = on_each(["ann", "bob"], """
    agenda from mon 2027-01-11 to sun 2027-01-17
      tue 2027-01-12 09:00 s, canceled by ann
    """)
  expect_run(input, CommandResult { stdout })
}
