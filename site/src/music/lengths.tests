expect read_length("3:45") == 225
expect read_length(" 1:02:03 ") == 3723
expect read_length("75:00") == 4500
expect read_length(each("", "345", "3:5", "3:60", "0:00", "-3:45", ":45", "1:2:03")) is none
expect read_length(each("24:00:01", "1:00:00:00", "99999999999999999999:00")) is none

expect clock(0) == "0:00"
expect clock(3599) == "59:59"
expect clock(3723) == "1:02:03"

test "a length that's written reads back" (seconds: Seconds) {
  expect read_length(clock(seconds)) == seconds
}
