// These tests run the real main on a simulated machine.
import server/scenarios { CommandResult, run_command, start_command }

const gps_weeks = "--clock 'epoch=1980-01-06 rate=1/604800 wrap=1024'"
const gps_log = "{gps_weeks} --years 1980..2030 --log"
const sixty_hertz = "--clock 'epoch=1971-01-01 rate=60 wrap=2^32'"

const header = "count\twraps\ttime\tnotes\n"
const log_header = "entry\tcandidates\t{header}"
const name_has_cr = "the name has a CR in it, and lines must end with LF or CR LF"

fn with_tool(scene: fn()) { scenarios.run(main, autostart: false, scene) }

fn option_mistake(message: Str) -> CommandResult {
  CommandResult { exit_code: 2, stderr: "epochs: {message}\n" }
}

// ---- Options and the help ----

test "asking for the help succeeds" with scenarios {
  command = each("--help", "-h", "{gps_weeks} --years 1980 -h")
  with_tool(() => {
    CommandResult { exit_code, stdout, stderr } = run_command(command)
    expect exit_code == 0 and stdout.contains("ticks per second") and stderr == ""
  })
}

test "a mistake in an option stops the command before it prints" with scenarios {
  with_tool(() => {
    expect run_command("--clock rate=1 --years 1980 0")
      == option_mistake("--clock: epoch= is needed")
    expect run_command("--clock 'epoch=1970-01-01 rate=1' --years 1970 5")
      == option_mistake("--clock: wrap= is needed, even if it's wrap=none")
    expect run_command("{gps_weeks} --years 1990..1980 0")
      == option_mistake("--years: 1990 is after 1980")
    expect run_command("{gps_weeks} --years 1980 --to rate=1 0")
      == option_mistake("--to: epoch= is needed")
    expect run_command("{gps_weeks} 0").exit_code == 2
    expect run_command("{gps_weeks} --years 1980 --years 1999 0").exit_code == 2
  })
}

test "the places are one digit, and are given once" with scenarios {
  places = each("10", "-1", "ms", "x", "03", "+3", "0x3", " 3", "")
  with_tool(() => {
    expect run_command("{sixty_hertz} --years 1971 --places '{places}' 1")
      == option_mistake("--places: '{places}' isn't one digit, from 0 to 9")
    expect run_command("{sixty_hertz} --years 1971 --places 3 --places 3 1")
      == option_mistake("--places was given twice (see --help)")
  })
}

test "a log can't be given as arguments" with scenarios {
  with_tool(() => {
    expect run_command("{gps_log} 100")
      == option_mistake("--log reads standard input, so it takes no COUNT")
  })
}

test "a gap needs a log, and is written as a rate is" with scenarios {
  seconds = each("0", "-1", "1.5", "1/0", "1m", "")
  with_tool(() => {
    expect run_command("{gps_weeks} --years 1980..2030 --max-gap 60 100")
      == option_mistake("--max-gap needs --log")
    expect run_command("{gps_log} --max-gap '{seconds}'") == option_mistake(
      "--max-gap: '{seconds}' isn't a positive whole number or a fraction like 1/50"
    )
    expect run_command("{gps_log} --max-gap 0x10/2^3") == CommandResult { stdout: log_header }
  })
}

test "--log may be repeated, but a gap may not" with scenarios {
  with_tool(() => {
    expect run_command("{gps_log} --log") == CommandResult { stdout: log_header }
    expect run_command("{gps_log} --max-gap 1 --max-gap 2")
      == option_mistake("--max-gap was given twice (see --help)")
  })
}

// ---- Listing counts ----

test "counts come from the arguments, or else from standard input" with scenarios {
  stdout = """
    count\twraps\ttime\tnotes
    0x10\t0\t1980-04-27T00:00:00\t-
    0x10\t1\t1999-12-12T00:00:00\t-
    -1\t0\t1979-12-30T00:00:00\tbefore the epoch
    -1\t1\t1999-08-15T00:00:00\t-

    """
  with_tool(() => {
    command = "{gps_weeks} --years 1979..1999"
    expect run_command("{command} 0x10 -1") == CommandResult { stdout }
    expect run_command(command, input: " 0x10\r\n\n-1") == CommandResult { stdout }
    expect run_command(command, input: "") == CommandResult { stdout: header }
  })
}

test "a count is octal only after 0o, and a minus sign covers a whole power" with scenarios {
  stdout = """
    {header}0o20\t-1\t1960-09-11T00:00:00\tbefore the epoch
    0o20\t0\t1980-04-27T00:00:00\t-
    0o20\t1\t1999-12-12T00:00:00\t-
    -2^2\t-1\t1960-04-24T00:00:00\tbefore the epoch
    -2^2\t0\t1979-12-09T00:00:00\tbefore the epoch
    -2^2\t1\t1999-07-25T00:00:00\t-
    0777\t-1\t1975-04-13T00:00:00\tbefore the epoch
    0777\t0\t1994-11-27T00:00:00\t-

    """
  with_tool(() => {
    expect run_command("{gps_weeks} --years 1960..1999 0o20 -2^2 0777") == CommandResult { stdout }
  })
}

test "the years may be 0 or below" with scenarios {
  julian_days = "--clock 'epoch=-4713-11-24T12:00:00 rate=1/86400 wrap=none'"
  stdout = """
    {header}0\t0\t-4713-11-24T12:00:00\t-
    1721119\t0\t0000-02-29T12:00:00\t-
    2451545\t0\t2000-01-01T12:00:00\t-

    """
  with_tool(() => {
    expect run_command("{julian_days} --years -4713..2000 0 1721119 2451545")
      == CommandResult { stdout }
  })
}

test "a count may be too large for a signed 64-bit number" with scenarios {
  stdout = "{header}2^63\t0\t292277026596-12-04T15:30:08\t-\n"
  with_tool(() => {
    expect run_command("--clock 'epoch=1970-01-01 rate=1 wrap=2^64' --years 292277026596 2^63")
      == CommandResult { stdout }
  })
}

test "a count that's refused doesn't stop the others" with scenarios {
  stderr = """
    epochs: line 1: 'x' isn't a whole number
    epochs: line 3: 1024 doesn't fit a counter that wraps at 1024

    """
  stdout = "{header}0\t0\t1980-01-06T00:00:00\t-\n"
  with_tool(() => {
    expect run_command("{gps_weeks} --years 1980", input: "x\n\n1024\n0\n")
      == CommandResult { exit_code: 1, stdout, stderr }
  })
}

test "a count with a decimal point or a plus sign is refused" with scenarios {
  input = "\u{feff} 100 \r\n\n1024\n60.5\n+1\n0x10"
  stdout = """
    {header}100\t0\t1981-12-06T00:00:00\t-
    100\t1\t2001-07-22T00:00:00\t-
    0x10\t0\t1980-04-27T00:00:00\t-
    0x10\t1\t1999-12-12T00:00:00\t-

    """
  stderr = """
    epochs: line 3: 1024 doesn't fit a counter that wraps at 1024
    epochs: line 4: '60.5' isn't a whole number
    epochs: line 5: '+1' isn't a whole number

    """
  with_tool(() => {
    expect run_command("{gps_weeks} --years 1980..2001", input)
      == CommandResult { exit_code: 1, stdout, stderr }
  })
}

test "a byte-order mark is ignored, and a lone CR doesn't end a line" with scenarios {
  stdout = "{header}0\t0\t1980-01-06T00:00:00\t-\n"
  stderr = "epochs: line 2: '1\\x0d2' isn't a whole number\n"
  with_tool(() => {
    expect run_command("{gps_weeks} --years 1980", input: "\u{feff}0\n1\r2\r")
      == CommandResult { exit_code: 1, stdout, stderr }
  })
}

test "a reader that goes away ends the tool with 141" with scenarios {
  with_tool(() => {
    process = start_command("{gps_weeks} --years 1980 0")
    process.close_output()
    expect process.wait_for_exit(1m) == 141
  })
}

// ---- Restating on another clock ----

test "every candidate is restated on the other clock" with scenarios {
  stdout = """
    count\twraps\ttime\tto_count\tto_wraps\tnotes
    0\t0\t1980-01-06T00:00:00\t315964800\t0\t-
    0\t1\t1999-08-22T00:00:00\t935280000\t0\t-

    """
  with_tool(() => {
    expect run_command("{gps_weeks} --years 1980..1999 --to 'epoch=1970-01-01 rate=1 wrap=none' 0")
      == CommandResult { stdout }
  })
}

test "a count from before the other clock's epoch is restated with negative wraps" with scenarios {
  command = "--clock 'epoch=1900-01-01 rate=1 wrap=2^32' --to 'epoch=1970-01-01 rate=1 wrap=2^32'"
  stdout = """
    count\twraps\ttime\tto_count\tto_wraps\tnotes
    2208988799\t0\t1969-12-31T23:59:59\t4294967295\t-1\t-
    2208988800\t-\t-\t-\t-\tno candidate in these years

    """
  with_tool(() => {
    expect run_command("{command} --years 1969 2208988799 2208988800") == CommandResult { stdout }
  })
}

test "a fictitious day that both clocks count is restated like any other" with scenarios {
  command = "--clock 'epoch=1900-02-28 rate=1/3600 wrap=none fictitious=1900-02-29'"
    + " --to 'epoch=1899-12-31 rate=1/86400 wrap=none fictitious=1900-02-29'"
  stdout = """
    count\twraps\ttime\tto_count\tto_wraps\tnotes
    18\t0\t1900-02-28T18:00:00\t59\t0\tto_count rounded down by 3/4 tick
    24\t0\t1900-02-29T00:00:00\t60\t0\tfictitious day
    54\t0\t1900-03-01T06:00:00\t61\t0\tto_count rounded down by 1/4 tick

    """
  with_tool(() => {
    expect run_command("{command} --years 1900 18 24 54") == CommandResult { stdout }
  })
}

// ---- Rounding to --places ----

test "with 0 places, a time is shown to the nearest second" with scenarios {
  stdout = """
    {header}0x10000\t0\t1971-01-01T00:18:12\ttime rounded down by 800000000/3 ns
    0x10000\t1\t1973-04-08T12:24:41\ttime rounded up by 1400000000/3 ns

    """
  with_tool(() => {
    expect run_command("{sixty_hertz} --years 1971..1974 --places 0 0x10000")
      == CommandResult { stdout }
  })
}

test "an NTP stamp comes out as the millisecond that it was made at" with scenarios {
  command = "--clock 'epoch=1900-01-01 rate=2^32 wrap=2^64' --years 1990..2010 --places 3"
  count = "13474288224551147929"
  stdout = "{header}{count}\t0\t1999-06-01T12:00:00.100\ttime rounded up by 1171875/8388608 ns\n"
  with_tool(() => {
    expect run_command("{command} {count}") == CommandResult { stdout }
  })
}

test "nine places are rounded to the nearest, and keep their zeros" with scenarios {
  stdout = """
    {header}1\t0\t1971-01-01T00:00:00.016666667\ttime rounded up by 1/3 ns
    2\t0\t1971-01-01T00:00:00.033333333\ttime rounded down by 1/3 ns
    60\t0\t1971-01-01T00:00:01.000000000\t-

    """
  with_tool(() => {
    expect run_command("{sixty_hertz} --years 1971 --places 9 1 2 60") == CommandResult { stdout }
  })
}

test "a tie goes to the later time, even before the epoch" with scenarios {
  command = "--clock 'epoch=1970-01-01 rate=1000 wrap=none' --years 1969..1970 --places 2"
  stdout = """
    {header}1000\t0\t1970-01-01T00:00:01.00\t-
    1005\t0\t1970-01-01T00:00:01.01\ttime rounded up by 5000000 ns
    1004\t0\t1970-01-01T00:00:01.00\ttime rounded down by 4000000 ns
    3599995\t0\t1970-01-01T01:00:00.00\ttime rounded up by 5000000 ns
    -1015\t0\t1969-12-31T23:59:58.99\tbefore the epoch; time rounded up by 5000000 ns

    """
  with_tool(() => {
    expect run_command(command, input: "1000\n1005\n1004\n3599995\n-1015\n")
      == CommandResult { stdout }
  })
}

test "a log's times are rounded too" with scenarios {
  command = "--clock 'epoch=1998-01-01 rate=1000 wrap=2^32' --years 1998..2001 --log"
    + " --max-gap 604800 --places 0"
  note = "time rounded"
  stdout = """
    {log_header}disk full\t1\t4294000000\t8\t1999-03-24T09:08:58\t{note} down by 368000000 ns
    memo\t1\t100000000\t9\t1999-03-25T13:11:46\t{note} up by 336000000 ns

    """
  with_tool(() => {
    expect run_command(command, input: "4294000000\tdisk full\n100000000\tmemo\t1999-03-25\n")
      == CommandResult { stdout }
  })
}

test "candidates that round to the same time are all listed" with scenarios {
  command = "--clock 'epoch=1970-01-01 rate=10 wrap=2' --years 1970 --log --places 0"
  stdout = """
    {log_header}a\t2\t0\t0\t1970-01-01T00:00:00\t-
    a\t2\t0\t1\t1970-01-01T00:00:00\ttime rounded down by 200000000 ns

    """
  with_tool(() => {
    expect run_command(command, input: "0\ta\t..1970-01-01T00:00:00.3\n")
      == CommandResult { stdout }
  })
}

// ---- Rounding at midnight ----

test "rounding carries into the date, but not into to_count" with scenarios {
  command = "--clock 'epoch=1998-01-01 rate=1000 wrap=none'"
    + " --to 'epoch=1970-01-01 rate=1 wrap=2^32' --years 1998 --places 0 6393599700"
  notes = "time rounded up by 300000000 ns; to_count rounded down by 7/10 tick"
  stdout = """
    count\twraps\ttime\tto_count\tto_wraps\tnotes
    6393599700\t0\t1998-03-16T00:00:00\t890006399\t0\t{notes}

    """
  with_tool(() => { expect run_command(command) == CommandResult { stdout } })
}

test "a time isn't rounded onto or out of a fictitious day, or out of the years" with scenarios {
  command = "--clock 'epoch=1899-12-31 rate=10 wrap=none fictitious=1900-02-29' --years 1900"
    + " --places 0 50975997 51839997 51840000 52703997 317087997"
  down = "time rounded down by 700000000 ns"
  stdout = """
    {header}50975997\t0\t1900-02-28T00:00:00\ttime rounded up by 300000000 ns
    51839997\t0\t1900-02-28T23:59:59\t{down}
    51840000\t0\t1900-02-29T00:00:00\tfictitious day
    52703997\t0\t1900-02-29T23:59:59\tfictitious day; {down}
    317087997\t0\t1900-12-31T23:59:59\t{down}

    """
  with_tool(() => { expect run_command(command) == CommandResult { stdout } })
}

test "a time that can't be carried is the last of its day with that many places" with scenarios {
  command = "--clock 'epoch=1900-02-28 rate=1000 wrap=none fictitious=1900-02-29,1900-02-30'"
    + " --years 1900..1901 --places 2 86399995 172799999 259199999 26697599999 58233599999"
  stdout = """
    {header}86399995\t0\t1900-02-28T23:59:59.99\ttime rounded down by 5000000 ns
    172799999\t0\t1900-02-29T23:59:59.99\tfictitious day; time rounded down by 9000000 ns
    259199999\t0\t1900-02-30T23:59:59.99\tfictitious day; time rounded down by 9000000 ns
    26697599999\t0\t1901-01-01T00:00:00.00\ttime rounded up by 1000000 ns
    58233599999\t0\t1901-12-31T23:59:59.99\ttime rounded down by 9000000 ns

    """
  with_tool(() => { expect run_command(command) == CommandResult { stdout } })
}

test "a tie on the eve of a fictitious day is rounded down, in a log too" with scenarios {
  command = "--clock 'epoch=1900-02-28 rate=10 wrap=5 fictitious=1900-02-29'"
    + " --to 'epoch=1970-01-01 rate=1 wrap=none' --years 1900 --log --max-gap 1 --places 0"
  notes = "time rounded down by 500000000 ns; to_count rounded down by 1/2 tick"
  stdout = """
    entry\tcandidates\tcount\twraps\ttime\tto_count\tto_wraps\tnotes
    eve\t2\t0\t172798\t1900-02-28T23:59:59\t-2203891201\t0\t-
    eve\t2\t0\t172799\t1900-02-28T23:59:59\t-2203891201\t0\t{notes}

    """
  with_tool(() => {
    expect run_command(command, input: "0\teve\t1900-02-28T23:59:59\n") == CommandResult { stdout }
  })
}

// ---- A log's order and gaps ----

test "a log's order rules out some candidates, and the rest are all listed" with scenarios {
  stdout = """
    {log_header}survey A\t2\t1000\t0\t1999-03-07T00:00:00\t-
    survey A\t2\t1000\t1\t2018-10-21T00:00:00\t-
    3\t2\t20\t1\t2000-01-09T00:00:00\t-
    3\t2\t20\t2\t2019-08-25T00:00:00\t-
    4\t2\t20\t1\t2000-01-09T00:00:00\t-
    4\t2\t20\t2\t2019-08-25T00:00:00\t-
    survey B\t2\t300\t1\t2005-05-22T00:00:00\t-
    survey B\t2\t300\t2\t2025-01-05T00:00:00\t-

    """
  with_tool(() => {
    expect run_command(gps_log, input: "1000\tsurvey A\n\n20\n20\t\t\n300\t survey B \n")
      == CommandResult { stdout }
  })
}

test "one known month and a gap settle a whole log" with scenarios {
  command = "--clock 'epoch=1998-01-01 rate=1000 wrap=2^32' --years 1998..2001 --log"
  input = """
    4000000000\tstart
    4294000000\tdisk full
    100000000\tmemo\t1999-03-01..1999-03-31
    704800000\tstop

    """
  stdout = """
    {log_header}start\t1\t4000000000\t8\t1999-03-20T23:28:58.368\t-
    disk full\t1\t4294000000\t8\t1999-03-24T09:08:58.368\t-
    memo\t1\t100000000\t9\t1999-03-25T13:11:45.664\t-
    stop\t1\t704800000\t9\t1999-04-01T13:11:45.664\t-

    """
  with_tool(() => {
    expect run_command("{command} --max-gap 604800", input) == CommandResult { stdout }
  })
}

test "the last entry settles billions of candidates for those before it" with scenarios {
  command = "--clock 'epoch=1971-01-01 rate=3000000 wrap=2^16' --years 1971..2070 --log"
  log = "60000\n0x10\n50000\tshutter\t2020-06-01T12:00:00..2020-06-01T12:00:00"
  note = "time rounded down by"
  one_reading = """
    {log_header}1\t1\t60000\t71387182616\t2020-06-01T11:59:59.994058666\t{note} 2/3 ns
    2\t1\t0x10\t71387182617\t2020-06-01T11:59:59.995909333\t{note} 1/3 ns
    shutter\t1\t50000\t71387182617\t2020-06-01T12:00:00.012570666\t{note} 2/3 ns

    """
  two_readings = """
    {log_header}1\t2\t60000\t71387182616\t2020-06-01T11:59:59.994058666\t{note} 2/3 ns
    1\t2\t60000\t71387182617\t2020-06-01T12:00:00.015904\t-
    2\t2\t0x10\t71387182617\t2020-06-01T11:59:59.995909333\t{note} 1/3 ns
    2\t2\t0x10\t71387182618\t2020-06-01T12:00:00.017754666\t{note} 2/3 ns
    shutter\t2\t50000\t71387182617\t2020-06-01T12:00:00.012570666\t{note} 2/3 ns
    shutter\t2\t50000\t71387182618\t2020-06-01T12:00:00.034416\t-

    """
  with_tool(() => {
    expect run_command("{command} --max-gap 1/50", input: "{log}.030\n")
      == CommandResult { stdout: one_reading }
    expect run_command("{command} --max-gap 1/50", input: "{log}.03\n")
      == CommandResult { stdout: two_readings }
  })
}

test "a log may cross a fictitious day, and be restated on another clock" with scenarios {
  command = "--clock 'epoch=1899-12-31 rate=1/86400 wrap=256 fictitious=1900-02-29'"
    + " --to 'epoch=1970-01-01 rate=1 wrap=none' --years 1900..1903 --log --max-gap 86400"
  input = "59\tbefore\t1900-01-01..\n60\tleap\t..1900-02-29\n61\tafter\n"
  stdout = """
    entry\tcandidates\tcount\twraps\ttime\tto_count\tto_wraps\tnotes
    before\t1\t59\t0\t1900-02-28T00:00:00\t-2203977600\t0\t-
    leap\t1\t60\t0\t1900-02-29T00:00:00\t-\t-\tfictitious day; the other clock has no such day
    after\t1\t61\t0\t1900-03-01T00:00:00\t-2203891200\t0\t-

    """
  with_tool(() => {
    expect run_command(command, input) == CommandResult { stdout }
  })
}

test "a log with nothing to list still has its header" with scenarios {
  with_tool(() => {
    expect run_command(gps_log, input: each("", "\n \t\n")) == CommandResult { stdout: log_header }
    stderr = "epochs: line 1: 'x' isn't a whole number\n"
    expect run_command(gps_log, input: "x\n")
      == CommandResult { exit_code: 1, stdout: log_header, stderr }
  })
}

test "a log with no reading lists nothing, and every refused line is reported" with scenarios {
  stderr = """
    epochs: line 2: 'x' isn't a whole number
    epochs: line 7: there are more than three fields
    epochs: line 5: no reading fits the log up to here

    """
  with_tool(() => {
    input = "100\ta\t2001-07-22\nx\tb\n\n50\tc\n40\td\n30\te\n1\t\t\t\n"
    expect run_command(gps_log, input) == CommandResult { exit_code: 3, stdout: log_header, stderr }
  })
}

// ---- A log's KNOWNs ----

test "a known second includes all of that second" with scenarios {
  command = "--clock 'epoch=1998-01-01 rate=1000 wrap=2^32' --years 1998..2001 --log"
  input = "4294000000\tdisk full\n100000000\tmemo\t1999-03-25T13:11:45\n"
  stdout = """
    {log_header}disk full\t1\t4294000000\t8\t1999-03-24T09:08:58.368\t-
    memo\t1\t100000000\t9\t1999-03-25T13:11:45.664\t-

    """
  with_tool(() => {
    expect run_command("{command} --max-gap 604800", input) == CommandResult { stdout }
  })
}

test "a LAST includes its last written digit, and is reversed only beyond that" with scenarios {
  command = "--clock 'epoch=1970-01-01 rate=100 wrap=5' --years 1970 --log --max-gap 10"
  input = """
    0\ta\t1970-01-01T00:00:01.5
    0\tb\t1970-01-01T00:00:02.50
    0\tc\t1970-01-01T00:00:03.9..1970-01-01T00:00:03
    0\td\t1970-01-01T00:00:05..1970-01-01T00:00:04

    """
  stdout = """
    {log_header}a\t2\t0\t30\t1970-01-01T00:00:01.5\t-
    a\t2\t0\t31\t1970-01-01T00:00:01.55\t-
    b\t1\t0\t50\t1970-01-01T00:00:02.5\t-
    c\t2\t0\t78\t1970-01-01T00:00:03.9\t-
    c\t2\t0\t79\t1970-01-01T00:00:03.95\t-

    """
  stderr = "epochs: line 4: 1970-01-01T00:00:05 is after 1970-01-01T00:00:04\n"
  with_tool(() => {
    expect run_command(command, input) == CommandResult { exit_code: 1, stdout, stderr }
  })
}

test "a time that was shown keeps its candidate when it's given back as a LAST" with scenarios {
  input = "65536\ta\t..1973-04-08T12:24:40.533333333\n"
  stdout = """
    {log_header}a\t2\t65536\t0\t1971-01-01T00:18:12.266666666\ttime rounded down by 2/3 ns
    a\t2\t65536\t1\t1973-04-08T12:24:40.533333333\ttime rounded down by 1/3 ns

    """
  with_tool(() => {
    expect run_command("{sixty_hertz} --years 1971..1974 --log", input) == CommandResult { stdout }
  })
}

test "a KNOWN is the third field, and needs a date with no space next to its dots" with scenarios {
  input = "100\t2001-07-22\n101\ta\t..\n102\tb\t1981-01-01 .. 1982-01-01\n"
  stdout = """
    {log_header}2001-07-22\t2\t100\t0\t1981-12-06T00:00:00\t-
    2001-07-22\t2\t100\t1\t2001-07-22T00:00:00\t-

    """
  stderr = """
    epochs: line 2: '..' has no date
    epochs: line 3: '1981-01-01 ' isn't written like 1970-01-01 or 1970-01-01T12:30:00.5

    """
  with_tool(() => {
    expect run_command("{gps_weeks} --years 1980..2001 --log", input)
      == CommandResult { exit_code: 1, stdout, stderr }
  })
}

// ---- A log's refused lines ----

test "the entries around two refused lines may be three gaps apart" with scenarios {
  input = "1010\tfirst\n10?0\ttorn\n5\tmisdated\t1999-02-30\n16\tlast\t1999-12-12\n"
  stdout = """
    {log_header}first\t1\t1010\t0\t1999-05-16T00:00:00\t-
    last\t1\t16\t1\t1999-12-12T00:00:00\t-

    """
  stderr = """
    epochs: line 2: '10?0' isn't a whole number
    epochs: line 3: the day 1999-02-30 never existed, and isn't listed as fictitious

    """
  with_tool(() => {
    expect run_command("{gps_log} --max-gap 6048000", input)
      == CommandResult { exit_code: 1, stdout, stderr }
    expect run_command("{gps_log} --max-gap 6047999", input).exit_code == 3
  })
}

test "entries that end with a lone CR don't vanish into a name" with scenarios {
  stderr = "epochs: line 1: {name_has_cr}\n"
  with_tool(() => {
    expect run_command(gps_log, input: "100\tstart\r50\r20\r")
      == CommandResult { exit_code: 1, stdout: log_header, stderr }
  })
}

test "a name can't begin with a CR, but the CR of a CR LF is no part of it" with scenarios {
  input = "1010\tfirst\r\n1020\t\r1021\r\n6\tlast\t1999-10-03\r\n"
  stdout = """
    {log_header}first\t1\t1010\t0\t1999-05-16T00:00:00\t-
    last\t1\t6\t1\t1999-10-03T00:00:00\t-

    """
  with_tool(() => {
    expect run_command("{gps_log} --max-gap 6048000", input)
      == CommandResult { exit_code: 1, stdout, stderr: "epochs: line 2: {name_has_cr}\n" }
  })
}
