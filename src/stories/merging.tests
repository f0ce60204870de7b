// Whole scripts in which splits, names and devices meet, run through the real main.
import server/scenarios { CommandResult }
import ../helpers { on_each }
import ../main { expect_run }

test "of concurrent splits, the later date wins, and then the first name by its bytes"
    with scenarios {
  input = """
    devices ann bob Zoe
    ann: create s from 2027-01-04 weekly mon at 09:00
    wait 100
    ann: split s from 2027-01-11 weekly tue at 10:00
    Zoe: split s from 2027-01-11 weekly wed
    bob: split s from 2027-01-21 weekly fri at 16:00
    wait 100
    agenda 2027-01-01 2027-01-31
    """
  stdout = on_each(["ann", "bob", "Zoe"], """
    agenda from fri 2027-01-01 to sun 2027-01-31
      mon 2027-01-04 09:00 s
      wed 2027-01-13 10:00 s
      wed 2027-01-20 10:00 s
      fri 2027-01-22 16:00 s
      fri 2027-01-29 16:00 s
    """)
  expect_run(input, CommandResult { stdout })
}

test "a split that repeats the pattern starts its interval again" with scenarios {
  input = """
    devices ann
    ann: create s from 2027-01-04 weekly mon every 2 at 09:00
    ann: cancel s 2027-01-18
    ann: split s from 2027-01-11 at 10:00
    agenda 2027-01-04 2027-02-07
    ann: split s from 2027-01-11 weekly mon every 2
    agenda 2027-01-04 2027-02-07
    """
  stdout = """
    agenda from mon 2027-01-04 to sun 2027-02-07
      ann
        mon 2027-01-04 09:00 s
        mon 2027-01-18 10:00 s, canceled by ann
        mon 2027-02-01 10:00 s
    agenda from mon 2027-01-04 to sun 2027-02-07
      ann
        mon 2027-01-04 09:00 s
        mon 2027-01-11 10:00 s
        mon 2027-01-25 10:00 s
        stranded: mon 2027-01-18 s, canceled by ann

    """
  expect_run(input, CommandResult { stdout })
}

test "a shared name needs its creator, even once one series is deleted" with scenarios {
  input = """
    devices ann bob
    bob: create lunch from 2027-01-04 daily at 12:00
    ann: create lunch from 2027-01-05 daily at 12:00
    wait 100
    ann: cancel lunch 2027-01-05
    ann: cancel bob/lunch 2027-01-05
    wait 100
    agenda 2027-01-04 2027-01-05
    bob: delete bob/lunch
    wait 100
    agenda 2027-01-04 2027-01-05
    """
  stdout = on_each(["ann", "bob"], """
    agenda from mon 2027-01-04 to tue 2027-01-05
      mon 2027-01-04 12:00 bob/lunch
      tue 2027-01-05 12:00 ann/lunch
      tue 2027-01-05 12:00 bob/lunch, canceled by ann
    agenda from mon 2027-01-04 to tue 2027-01-05
      tue 2027-01-05 12:00 ann/lunch
      stranded: tue 2027-01-05 bob/lunch, canceled by ann (series ended by bob)
    """)
  stderr =
    "recur: line 5: refused: several series have that name, so write ann/lunch or bob/lunch\n"
  expect_run(input, CommandResult { exit_code: 1, stdout, stderr })
}

test "devices that were offline or down catch up, and share what they did" with scenarios {
  input = """
    devices ann bob cat
    ann: create s from 2027-01-04 weekly mon at 09:00
    wait 100
    bob: offline
    bob: cancel s 2027-01-04
    cat: change s at 08:00
    cat: crash
    cat: cancel s 2027-01-11
    wait 100
    agenda 2027-01-04 2027-01-11
    bob: online
    cat: restart
    wait 100
    agenda 2027-01-04 2027-01-11
    """
  apart = """
    agenda from mon 2027-01-04 to mon 2027-01-11
      ann
        mon 2027-01-04 09:00 s
        mon 2027-01-11 09:00 s
      bob (offline)
        mon 2027-01-04 09:00 s, canceled by bob
        mon 2027-01-11 09:00 s
      cat (down)

    """
  stdout = apart + on_each(["ann", "bob", "cat"], """
    agenda from mon 2027-01-04 to mon 2027-01-11
      mon 2027-01-04 08:00 s, canceled by bob
      mon 2027-01-11 08:00 s
    """)
  stderr = "recur: line 8: refused: the device is down\n"
  expect_run(input, CommandResult { exit_code: 1, stdout, stderr })
}
