# Shared by the scripts beside it. It reads a report's text, and doesn't rely on the audit.

# Checks that a report's calendars list just its standing bookings, with no overlap and no hold.
# It leaves those in the file `standing`, as a sorted line for each nanny and booking.
check_calendars() {
  # What the calendars should hold, going by each booking's heading.
  awk '/\): committed/ && !/, then / {
    gsub(/[(),;]/, "")
    for (i = 2; $(i + 1) != "to"; i++) print $i, $1
  }' "$1" | sort > standing

  # What they do hold, which is listed by starting time.
  awk '/^Calendars/ { listing = 1; next }
    listing && NF == 0 { exit }
    listing && NF == 1 { nanny = $1; free_from = "" }
    listing && NF > 1 {
      if (NF != 4 || $1 < free_from) { print "overlap or hold:", nanny, $0 > "/dev/stderr"; exit 1 }
      free_from = $3
      print nanny, $4
    }' "$1" > listed
  sort listed | diff standing -
}
