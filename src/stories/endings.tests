// Whole scripts in which series end, run through the real main.
import server/scenarios { CommandResult }
import ../helpers { on_each }
import ../main { expect_run }

test "a series can be created with an ending, which outlasts a crash" with scenarios {
  input = """
    devices ann
    ann: create course from 2027-01-04 weekly mon at 18:00 ends after 3
    ann: create audit from 2027-01-05 weekly tue at 10:00 ends on 2027-01-12
    ann: create rent from 2027-01-01 monthly 31 at 08:00 ends after 2
    ann: cancel course 2027-01-11
    ann: move audit 2027-01-12 to 2027-01-20 at 11:00
    ann: crash
    ann: restart
    agenda 2027-01-01 2027-12-31
    """
  stdout = """
    agenda from fri 2027-01-01 to fri 2027-12-31
      ann
        mon 2027-01-04 18:00 course
        tue 2027-01-05 10:00 audit
        mon 2027-01-11 18:00 course, canceled by ann
        mon 2027-01-18 18:00 course
        wed 2027-01-20 11:00 audit, moved from tue 2027-01-12 by ann
        sun 2027-01-31 08:00 rent
        wed 2027-03-31 08:00 rent

    """
  expect_run(input, CommandResult { stdout })
}

test "nothing ends before it starts, and only dismissing is allowed past the end" with scenarios {
  input = """
    devices ann
    ann: create demo from 2027-01-08 weekly fri at 15:00 ends on 2027-01-07
    ann: create demo from 2027-01-08 weekly fri at 16:00 ends never
    ann: end demo on 2027-01-07
    ann: cancel demo 2027-01-15
    ann: cancel demo 2027-01-22
    ann: end demo on 2027-01-08
    ann: restore demo 2027-01-15
    ann: move demo 2027-01-29 to 2027-01-07 at 09:00
    ann: dismiss demo 2027-01-22
    agenda 2027-01-01 2027-01-31
    ann: end demo on 2027-01-29
    agenda 2027-01-01 2027-02-28
    """
  stdout = """
    agenda from fri 2027-01-01 to sun 2027-01-31
      ann
        fri 2027-01-08 16:00 demo
        stranded: fri 2027-01-15 demo, canceled by ann (series ended by ann)
    agenda from fri 2027-01-01 to sun 2027-02-28
      ann
        fri 2027-01-08 16:00 demo
        fri 2027-01-15 16:00 demo, canceled by ann
        fri 2027-01-22 16:00 demo
        fri 2027-01-29 16:00 demo

    """
  stderr = """
    recur: line 2: refused: the series starts after that date
    recur: line 4: refused: the series starts after that date
    recur: line 8: refused: no occurrence has that original date
    recur: line 9: refused: no occurrence has that original date

    """
  expect_run(input, CommandResult { exit_code: 1, stdout, stderr })
}

test "an ending strands what's past it, and reopening brings that back" with scenarios {
  input = """
    devices ann bob
    ann: create standup from 2027-01-04 weekly mon at 09:00
    wait 100
    bob: end standup on 2027-01-17
    ann: move standup 2027-01-18 to 2027-01-15 at 14:00
    ann: cancel standup 2027-02-01
    ann: split standup from 2027-01-25 weekly tue at 10:00
    wait 100
    agenda 2027-01-11 2027-02-07
    ann: end standup never
    wait 100
    agenda 2027-01-11 2027-02-07
    """
  stdout = on_each(["ann", "bob"], """
    agenda from mon 2027-01-11 to sun 2027-02-07
      mon 2027-01-11 09:00 standup
      stranded: mon 2027-01-18 standup, moved to fri 2027-01-15 14:00 by ann (series ended by bob)
      stranded: mon 2027-02-01 standup, canceled by ann
    agenda from mon 2027-01-11 to sun 2027-02-07
      mon 2027-01-11 09:00 standup
      fri 2027-01-15 14:00 standup, moved from mon 2027-01-18 by ann
      tue 2027-01-26 10:00 standup
      tue 2027-02-02 10:00 standup
      stranded: mon 2027-02-01 standup, canceled by ann
    """)
  expect_run(input, CommandResult { stdout })
}

test "a deleted series keeps its name, and can be brought back" with scenarios {
  input = """
    devices ann bob
    ann: create lunch from 2027-01-04 daily at 12:00
    wait 100
    ann: delete lunch
    bob: change lunch at 12:30
    bob: move lunch 2027-01-05 to 2027-01-05 at 13:00
    wait 100
    agenda 2027-01-04 2027-01-10
    ann: create lunch from 2027-02-01 daily at 12:00
    bob: end lunch after 2
    wait 100
    agenda 2027-01-04 2027-02-28
    """
  stdout = on_each(["ann", "bob"], """
    agenda from mon 2027-01-04 to sun 2027-01-10
      nothing scheduled
      stranded: tue 2027-01-05 lunch, moved to tue 2027-01-05 13:00 by bob (series ended by ann)
    agenda from mon 2027-01-04 to sun 2027-02-28
      mon 2027-01-04 12:30 lunch
      tue 2027-01-05 13:00 lunch, moved from tue 2027-01-05 by bob
    """)
  stderr = "recur: line 9: refused: there's already a series with that name\n"
  expect_run(input, CommandResult { exit_code: 1, stdout, stderr })
}

test "concurrent endings all apply" with scenarios {
  input = """
    devices ann bob cat
    ann: create sync from 2027-01-04 weekly mon at 09:00
    ann: cancel sync 2027-01-25
    ann: cancel sync 2027-02-08
    wait 100
    ann: end sync never
    bob: end sync on 2027-02-01
    cat: end sync after 3
    wait 100
    agenda 2027-01-18 2027-02-14
    bob: change sync weekly mon,wed,fri every 3
    wait 100
    agenda 2027-01-01 2027-02-14
    """
  stdout = on_each(["ann", "bob", "cat"], """
    agenda from mon 2027-01-18 to sun 2027-02-14
      mon 2027-01-18 09:00 sync
      stranded: mon 2027-01-25 sync, canceled by ann (series ended by cat)
      stranded: mon 2027-02-08 sync, canceled by ann (series ended by bob)
    agenda from fri 2027-01-01 to sun 2027-02-14
      mon 2027-01-04 09:00 sync
      wed 2027-01-06 09:00 sync
      fri 2027-01-08 09:00 sync
      stranded: mon 2027-01-25 sync, canceled by ann (series ended by cat)
      stranded: mon 2027-02-08 sync, canceled by ann
    """)
  expect_run(input, CommandResult { stdout })
}

test "a count follows the merged patterns" with scenarios {
  input = """
    devices ann bob
    ann: create course from 2027-01-04 weekly mon at 18:00 ends after 6
    wait 100
    bob: cancel course 2027-02-08
    ann: split course from 2027-01-18 weekly mon,thu
    wait 100
    agenda 2027-01-01 2027-03-31
    bob: change course weekly mon
    wait 100
    agenda 2027-01-25 2027-03-31
    """
  stdout = on_each(["ann", "bob"], """
    agenda from fri 2027-01-01 to wed 2027-03-31
      mon 2027-01-04 18:00 course
      mon 2027-01-11 18:00 course
      mon 2027-01-18 18:00 course
      thu 2027-01-21 18:00 course
      mon 2027-01-25 18:00 course
      thu 2027-01-28 18:00 course
      stranded: mon 2027-02-08 course, canceled by bob (series ended by ann)
    agenda from mon 2027-01-25 to wed 2027-03-31
      mon 2027-01-25 18:00 course
      mon 2027-02-01 18:00 course
      mon 2027-02-08 18:00 course, canceled by bob
    """)
  expect_run(input, CommandResult { stdout })
}

test "a series can end after 10000" with scenarios {
  input = """
    devices ann
    ann: create pills from 2027-01-01 daily at 08:00 ends after 10000
    agenda 2054-05-16 2054-05-25
    """
  stdout = """
    agenda from sat 2054-05-16 to mon 2054-05-25
      ann
        sat 2054-05-16 08:00 pills
        sun 2054-05-17 08:00 pills
        mon 2054-05-18 08:00 pills

    """
  expect_run(input, CommandResult { stdout })
}

test "a count's next date is listed after years with none, even on a range's last day"
    with scenarios {
  input = """
    devices ann
    ann: create leap from 2027-02-01 monthly 29 every 12 at 09:00 ends after 2
    agenda 2027-01-01 2032-02-28
    agenda 2027-01-01 2032-02-29
    agenda 2032-03-01 9999-12-31
    """
  stdout = """
    agenda from fri 2027-01-01 to sat 2032-02-28
      ann
        tue 2028-02-29 09:00 leap
    agenda from fri 2027-01-01 to sun 2032-02-29
      ann
        tue 2028-02-29 09:00 leap
        sun 2032-02-29 09:00 leap
    agenda from mon 2032-03-01 to fri 9999-12-31
      ann
        nothing scheduled

    """
  expect_run(input, CommandResult { stdout })
}

test "the widest range has what was moved to before the first day, and past the end"
    with scenarios {
  input = """
    devices ann bob
    ann: create s from 2027-01-04 weekly mon at 09:00
    ann: move s 2027-01-04 to 2026-12-30 at 08:00
    ann: move s 2027-01-11 to 2031-06-02 at 14:00
    ann: cancel s 2027-03-01
    wait 100
    ann: end s after 4
    bob: end s on 2027-12-31
    bob: split s from 2027-01-18 monthly 31
    wait 100
    agenda 0001-01-01 9999-12-31
    """
  stdout = on_each(["ann", "bob"], """
    agenda from mon 0001-01-01 to fri 9999-12-31
      wed 2026-12-30 08:00 s, moved from mon 2027-01-04 by ann
      sun 2027-01-31 09:00 s
      wed 2027-03-31 09:00 s
      mon 2031-06-02 14:00 s, moved from mon 2027-01-11 by ann
      stranded: mon 2027-03-01 s, canceled by ann
    """)
  expect_run(input, CommandResult { stdout })
}
